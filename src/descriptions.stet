// What a client says of a table. It's kept as it was written, so that the report can repeat it.
import json { Json }
import ./tolerance { Declared, Nullable }

pub data Description {
  separator: Separator? = none,
  comment: Comment? = none,
  key: KeyNames? = none,
  columns: Entries? = none,
} where are_apart(key, columns), "can't have a column in both key and columns"

pub Description is Json

type Separator = Text
  where it == "," or it == "\t" or it == ";", "must be a comma, a tab or a semicolon"

type Comment = Text
  where not it.is_empty() and it.find_in(ascii_set("\r\n\0")) is none,
    "can't be empty, or have a line ending or a zero byte"

type KeyNames = List<Text>
  where 0 < it.size == Set.of(it).size, "can't be empty, or name a column twice"

fn are_apart(key: KeyNames?, columns: Entries?) -> Bool {
  (some(names), some(entries)) = (key, columns) else return true
  in_key = Set.of(names)
  not entries.all.any(((name, _)) => in_key.has(name))
}

// It's a list so that a description can be part of a Map's key.
type Entries { all: List<(Text, WrittenRule?)> }

pub Entries is StandIn {
  fn stand_in(self) -> Map<Text, WrittenRule?> { Map.of_pairs(@all) }
  fn from_stand_in(take by_name: Map<Text, WrittenRule?>) -> Entries? {
    Entries { all: by_name.into_list() }
  }
}

// How a column's cells are judged. With no rule, only the same text passes.
pub type RuleWith<T> = within(T) | ignored(Ignore)
pub RuleWith<T: Json> is Json { tag = :untagged }

// A report gives both parts of the tolerance that was used, however it was written.
pub type Rule = RuleWith<Declared>
type WrittenRule = RuleWith<Nullable>

pub type Ignore = ignore

pub fn Description.separator_byte(self) -> u8 { (@separator else return ',')[0] }

// Returns the rule of each column that has an entry.
pub fn Description.rules(self) -> Map<Text, Rule?> {
  entries = @columns else return Map()
  Map.of(entries.all, ((name, written)) => (copy name, written.map(filled_in)))
}

fn filled_in(written: WrittenRule) -> Rule {
  match written {
    :within(parts) => :within(parts.declared())
    :ignored(word) => :ignored(word)
  }
}
