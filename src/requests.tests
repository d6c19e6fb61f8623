// Helpers that make every kind of request for a notice, from every kind of caller.
import server/scenarios { Reply, TestClient, anonymous, wait }
import ./catalog { Urgency }
import ./scene {
  new_draft, new_draft_in, new_responder, numbered, publish_draft, resuming, set_budget, staff,
  with_key, with_settings,
}

pub type Caller = guest | wrong_key | staff_member | responder
pub type NameSize = Int where 1 <= it <= 80
pub type FileSize = Int where 1 <= it <= 200

pub table Media | content_type: Str {
  plain         | "text/plain; charset=utf-8"
  page          | "text/html"
  drawing       | "image/svg+xml"
  pdf           | "application/pdf"
  office        | "application/vnd.openxmlformats-officedocument.wordprocessingml.document"
}

pub table Wording | language: Str? {
  unstated        | none
  short_tag       | "en"
  longest_tag     | "abcdefgh-abcdefgh-abcdefgh-abcdefgh"
}

// All that a reply's headers and its place in the queue can depend on, besides what was asked.
pub data Setting {
  caller: Caller,
  name_size: NameSize,
  edition_name_size: NameSize,
  file_size: FileSize,
  media: Media,
  wording: Wording,
  urgency: Urgency,
  is_behind_tls: Bool,
}

pub type Ask =
  | whole
  | first_byte
  | resume
  | list
  | head
  | head_of_list
  | unchanged
  | wrong_match
  | no_tag
  | unknown_tag
  | past_end
  | two_ranges
  | missing
  | head_of_missing
  | bad_name
  | bad_path
  | bad_query
  | large_body
  | other_owner

// `began` is the reply to an earlier download of the notice.
pub fn Ask.send(self, client: TestClient, path: Str, began: Reply) -> Reply {
  match self {
    :whole => client.get(path)
    :first_byte => client.with_header("range", "bytes=0-0").get(path)
    :resume => resuming(client, began, "-1").get(path)
    :list => client.get("/notices")
    :head => client.call("HEAD", path, "")
    :head_of_list => client.call("HEAD", "/notices", "")
    :unchanged => client.with_header("if-none-match", began.header("etag")).get(path)
    :wrong_match => client.with_header("if-match", `"other"`).get(path)
    :no_tag => client.with_header("range", "bytes=5-").get(path)
    :unknown_tag =>
      client.with_header("range", "bytes=5-").with_header("if-range", `"1-x"`).get(path)
    :past_end => resuming(client, began, "999-").get(path)
    :two_ranges => resuming(client, began, "0-0,2-").get(path)
    :missing => client.get("/notices/missing")
    :head_of_missing => client.call("HEAD", "/notices/missing", "")
    :bad_name => client.get("/notices/NOT-A-NAME")
    :bad_path => client.get("/notices/a%2Fb")
    :bad_query => client.get("/notices?from=a&from=b")
    :large_body => client.call("GET", path, "x".repeat(70_000))
    :other_owner => client.with_header("stet-owner", "someone-else").get(path)
  }
}

// Publishes the notice, and returns its path.
fn Setting.publish(self) -> Text {
  name = "n".repeat(@name_size)
  number = match @wording.language {
    some(tag) => new_draft_in(tag, name, @urgency.name)
    none => new_draft(name, @urgency.name)
  }

  edition = "/notices/{name}/versions/{number}/editions/{"e".repeat(@edition_name_size)}"
  uploader = staff().with_header("content-type", @media.content_type)
  expect uploader.call_with_bytes("PUT", edition, numbered("go", @file_size)).status() == 201
  expect publish_draft(name, 1).status() == 200
  "/notices/{name}"
}

pub fn Caller.client(self, responder_name: Str) -> TestClient {
  match self {
    :guest => anonymous()
    :wrong_key => with_key("eve", "a-key-that-was-never-issued")
    :staff_member => staff()
    :responder => new_responder(responder_name)
  }
}

// Runs `scene` on an idle server where the caller's share is `share` of 10,000 bytes a second. It's
// given the caller, the notice's path, and the reply to an earlier download.
pub fn Setting.with_notice(self, share: Int, scene: fn(TestClient, Str, Reply)) {
  with_settings(if @is_behind_tls { ["STET_BEHIND_PROXY=https"] } else { [] }, () => {
    (path, client) = (@publish(), @caller.client("r".repeat(@name_size)))
    began = client.get(path)
    percent = share / 100
    set_budget(10_000, if @caller is :responder { percent } else { 100 - percent })
    wait(1s)
    scene(client, path, began)
  })
}
