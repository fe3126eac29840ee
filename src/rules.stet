// The owner's rules for sending files down early.
import json { Json }
import ./prices { ClassName, FileSize }

pub type IdleDays = Int where 0 <= it <= 3650
pub type Prefix = Text where it.size <= 255

pub data Rule is Json {
  class: ClassName,
  idle_days: IdleDays,
  prefix: Prefix = "",
  min_size: FileSize = 0,
}

pub type Rules = List<Rule> where it.size <= 20, "must have at most 20 rules"

pub data RuleList is Json { rules: Rules }
