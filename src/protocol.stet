// Parses a line into a request. README.md lists the commands.
import ./inventory { Edit }
import ./limits
import ./names { Name, Need }
import ./rejection { Rejection }
import ./state { Finding }

pub type Request = record(Edit) | query(Query)

pub type Query = computer(Name)

// Returns the token, which keeps its case.
pub fn parse_login(line: [u8]) -> Text? {
  [command, token] = (try line.utf8()).words().list() else return none
  if command.equals_no_case_ascii("login") { token } else { none }
}

pub fn parse(line: [u8]) -> Request {
  text = line.utf8_lossy().lower_ascii()
  words = text.words().list()
  match words[..] {
    ["computer", name, ..] => :record(:computer(parse_name(name), parse_needs(words[2..])))
    ["finding", need, finding] => :record(:finding(parse_need(need), parse_finding(finding)))
    ["show", "computer", name] => :query(:computer(parse_name(name)))
    [command, ..] if usage(command) is some(form) => fail Rejection(:bad, "usage: {form}")
    else => fail Rejection(:unknown, "command")
  }
}

table usage(command: Str) -> Str? {
  "computer" => "COMPUTER name [need...]"
  "show"     => "SHOW COMPUTER name"
  "finding"  => "FINDING need compatible|incompatible|untested"
  else       => none
}

fn parse_name(word: Str) -> Name {
  Name.of(word)
    else fail Rejection(:bad, "a name is 1 to {limits.max_name_size} of a-z 0-9 - _ . +")
}

fn parse_need(word: Str) -> Need {
  Need.of(word) else fail Rejection(:bad, "a need is app:NAME or device:NAME")
}

fn parse_needs(words: [Str]) -> List<Need> { Set.of(words.map(word => parse_need(word))).keys() }

fn parse_finding(word: Str) -> Finding {
  Finding.from_name(word)
    else fail Rejection(:bad, "a finding is compatible, incompatible or untested")
}
