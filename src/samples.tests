// Rules and games that several modules' tests share.
import ./rules { RuleBook, Rules }

pub const rules_json: [u8] = embed "../examples/rules.json"

pub fn sample_rules(name: Str) -> Rules {
  RuleBook.parse(rules_json).rules_for(name) else panic("the sample has this norm")
}
