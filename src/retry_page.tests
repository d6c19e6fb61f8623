import html as reader
import ./catalog { Title }

// HTML has no way to write a NUL, and a browser drops it.
test "any title comes back as it was written, and adds no tag" (title: Title, seconds: u16) {
  shown = title.replace("\x00", "")
  tokens = reader.tokens(html(title, seconds).text())
  expect tokens.count(token => token is not :text(_))
    == reader.tokens(html("", seconds).text()).count(token => token is not :text(_))
  expect tokens.filter_map(token => if token is :text(text) { text } else { none }).join("")
    == "{shown}We're very busy. Keep this page open, and it will try again in {seconds} seconds."
}
