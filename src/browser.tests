// Just enough of a browser to read one of the owner's pages, and to send its form as a person
// would.
import html
import server/scenarios { Reply, anonymous }
import ./helpers { Mailed }

data Button { label: Text, name: Text?, value: Text }

pub type Tab {
  path: Text,
  pub reply: Reply,
  pub details: List<(Text, Text)> = [],  // each label, and what it labels
  hidden_fields: List<(Text, Text)> = [],
  text_field: Text? = none,  // its name
  buttons: List<Button> = [],
}

fn read_page(path: Str, reply: Reply) -> Tab {
  expect reply.header("content-type") == "text/html; charset=utf-8"
  var tab = Tab { path, reply }, words = "", label = ""
  for token in html.tokens(reply.body) {
    match token {
      :start(tag) => {
        if tag.name is "dt" | "dd" | "button" { words.clear() }
        tab.take_tag(tag)
      }
      :text(text) => words.add(text)
      :end(name) => match name[..] {
        "dt" => label = words
        "dd" => tab.details.push((label, words))
        "button" => tab.buttons[tab.buttons.size - 1].label = words
        else => {}
      }
      :comment(_) => {}
    }
  }

  tab
}

fn Tab.take_tag(edit self, tag: html.Tag) {
  // No page needs a script, loads anything or sends its form elsewhere.
  expect tag.name != "script"
  for outside in ["src", "href", "action", "formaction"] { expect tag.get(outside) is none }

  (name, value) = (tag.get("name"), tag.get("value") else "")
  if tag.name == "button" { @buttons.push(Button { label: "", name, value }) }
  if tag.name == "input" and name is some(field) {
    if tag.get("type") == "hidden" {
      @hidden_fields.push((field, value))
    } else {
      @text_field = field
    }
  }
}

pub fn Tab.offers(self) -> List<Text> { @buttons.map(button => button.label) }

fn Tab.submit(self, button: Button, typed: Str) -> Tab {
  var fields = copy @hidden_fields
  if @text_field is some(name) { fields.push((name, typed)) }
  if button.name is some(name) { fields.push((name, button.value)) }
  body = fields.map(((name, value)) => "{name}={value.percent_encode()}").join("&")
  read_page(@path, anonymous().post(@path, body, :form))
}

// Enter presses the form's first button.
pub fn Tab.type_and_enter(self, typed: Str) -> Tab {
  expect @text_field is not none
  @submit(@buttons[0], typed)
}

// A form that's answered has nowhere to type, so nowhere to press Enter by mistake.
pub fn Tab.press(self, label: Str) -> Tab {
  expect @text_field is none
  @submit(
    @buttons.first_where(button => button.label == label) else panic("there's no such button"),
    "",
  )
}

pub fn follow_link(request_id: Int) -> Tab {
  path = "/approve/{request_id}"
  read_page(path, anonymous().get(path))
}

// Goes as far as an owner can without approving or declining.
pub fn look(mailed: Mailed) -> Tab { follow_link(mailed.id).type_and_enter(mailed.code) }
