// What a browser shows while it waits to try again. A surge is mostly these, so it's as small as
// it can be.
import markup

// The empty icon keeps a browser from asking for /favicon.ico. A title keeps its spaces, may be in
// a script that's read from the right, and wraps even if it's one long word.
pub fn html(title: Str, seconds: Int) -> Html {
  head: Html =
    "<!doctype html><meta name=viewport content='width=device-width'><link rel=icon href=data:,>"
  heading: Html =
    "<p dir=auto style='font-size:2em;white-space:pre-wrap;word-wrap:break-word'>{title}</p>"
  advice: Html = "We're very busy. Keep this page open, and it will try again in {seconds} seconds."
  "{head}{heading}<p lang=en>{advice}</p>"
}
