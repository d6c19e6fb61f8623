fn asks(accept: Str) -> Bool { names_html(accept) }

test asks {
  "text/html,application/xhtml+xml,application/xml;q=0.9,*/*;q=0.8" => true
  "TEXT/HTML"                               => true
  "application/json, text/html;q=0.1"       => true
  ";;, text/html"                           => true
  "\ttext/html ; Q=0.001 , */*"             => true
  "text/html;"                              => true
  "text/html;charset=utf-8;q=1.000;level=1" => true
  "text/html;q=0, text/html;level=1"        => true
  `text/html;a="b,\";q=0"`                  => true
  `a/b;c="never closed, text/html`          => true
  ""                                        => false
  "*/*, text/*, application/json, application/xhtml+xml" => false
  "text/html5, xtext/html, text / html, text/html text/html, a/b;text/html" => false
  "text/html;q=0, text/html;Q=0.000, text/html;level=1;q=0., */*" => false
  "text/html;q=high, text/html;q=1.5, text/html;q=.5, text/html;q=0.1234" => false
  `text/html;q=, text/html;q = 1, text/html;q="1", text/html;q=0;q=1` => false
  `text/html;level, text/html;=1, text/html;a=b c, text/html;a="b"c, text/html;a="b` => false
  `a/b;c="d, text/html, e"`                 => false
}

test "junk spoils only its own item" (junk: List<u8>) {
  expect names_html(concat(["text/html,", junk])) and names_html(concat([junk, ",text/html"]))
}
