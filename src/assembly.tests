import time { Date }
import ./release { Draft, Part }

// The fragments are named f0, f1 and so on, and the first is the root.
fn release_of(texts: [Text]) -> Release {
  var parts = Map<Name, Part>()
  for at, text in texts {
    source = syntax.parse(text)
    parts["f{at}"] = Part {
      revision_id: at,
      author_id: 1,
      is_warning: false,
      source,
      approver_ids: [2],
    }
  }

  Draft("f0", parts, Map(), Date.from_day_number(0)).release()
}

fn include(at: Int) -> Text { `{{` + "f{at}" + `}}` }

test "inclusions are replaced, up to an exact limit" {
  nested = release_of([`<{{f1}}|{{f2}}|{{f1}}>`, `é{{f2}}`, `{{{{f0}}`])
  text = `<é{{f0}}|{{f0}}|é{{f0}}>`
  expect assemble(nested, text.size) == text
  expect assemble(nested, text.size - 1) is none
}

test "nesting can be very deep" {
  texts = List.filled_by(50_000, at => if at < 49_999 { include(at + 1) } else { "Hot!" })
  expect assemble(release_of(texts), 4) == "Hot!"
}

test "text that doubles at each level stops at the limit" {
  texts = List.filled_by(100, at => if at < 99 { include(at + 1).repeat(2) } else { "ha" })
  expect assemble(release_of(texts), 8_000_000) is none
}

type Later = Int where 1 <= it <= 3
type Item = words(Text) | later(Later)

// The model works on the items that the texts were written from, and not on the texts.
fn expand(fragments: [List<Item>], at: Int) -> Text {
  items = fragments.get(at) else return "end"
  items
    .map(item => match item {
      :words(words) => words + "."
      :later(by) => expand(fragments, at + by)
    })
    .join("")
}

test "it agrees with a plain recursion" (a: List<Item>, b: List<Item>, c: List<Item>) {
  fragments = [a, b, c]
  var texts = List<Text>()
  for at, items in fragments {
    texts.push(
      items
        .map(item => match item {
          :words(words) => words.replace(`{{`, `{{{{`) + "."
          :later(by) => include(at + by)
        })
        .join("")
    )
  }

  texts.grow_by(3, "end")
  expect assemble(release_of(texts), 1 << 40) == expand(fragments, 0)
}
