// What the routes that send lists have in common.

pub type PageSize = Int where 1 <= it <= 200

pub const usual_size = 50
