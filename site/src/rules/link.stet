// A request as the text that follows a link's `#`.
import bytes { Bytes }
import codec
import ./arrangement { Arrangement }
import ./challenge { Challenge }
import ./displays { Role }
import ./figure { Figure }
import ./names { Name }
import ./room { Prop }
import ./round { Round }

const prefix = "request="

// The figures keep every bit, since a rounded one could lose its pose or its footing. As JSON, five
// of them would make the link too long.
pub data Letter {
  title: Text,
  roles: List<Role>,
  furniture: List<Prop>,
  figures: List<Figure>,
  // A link that was sent before figures had names has none. The page always writes them now.
  names: List<Name>? = none,
}

Letter is Bytes

pub fn write(it: Challenge) -> Text {
  claim carries(result, it)

  seal(letter(it))
}

spec fn carries(text: Str, it: Challenge) -> Bool {
  unseal(text) is some(contents) and identical(contents, letter(it))
}

// Gives none if the link is cut short or breaks a rule. Challenge's own claims see to it that none
// is skipped.
pub fn read(text: Str) -> Challenge? {
  Letter { title, roles, furniture, figures, names: saved } = try unseal(text)
  who = names.or_in_order(saved, figures.size)
  Challenge.of(try Round.staged(try Arrangement.of(furniture), figures, who), title, roles)
}

// Whether `text` is a link to this request, which is much quicker than reading it. An older link
// has no names, and so isn't the text that would be written for it today.
pub fn leads_to(text: Str, it: Challenge) -> Bool {
  contents = unseal(text) else return false
  Letter { ..contents, names: names.or_in_order(contents.names, contents.figures.size) }
    == letter(it)
}

fn letter(it: Challenge) -> Letter {
  figures = it.answer.map(placed => placed.figure)
  who = it.answer.map(placed => placed.name)
  Letter { title: it.title, roles: it.roles, furniture: it.furniture.props, figures, names: who }
}

fn seal(contents: Letter) -> Text { prefix + codec.base64_url(bytes.encode(contents)) }

fn unseal(text: Str) -> Letter? {
  sealed = try codec.from_base64_exact(try text.strip_prefix(prefix), codec.base64_url_safe)
  bytes.try_decode<Letter>(sealed)
}

// Every link that the page makes opens, with the same titles, roles, furniture, figures and names.
pub proof fn every_link_opens(made: Challenge, text: Text) {
  claim if read(text) returns found {
    if carries(text, made) { found is some(back) and identical(back, made) }
  }
}
