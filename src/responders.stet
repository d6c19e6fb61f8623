// Responders' keys, which staff issue and revoke, and signing in with those or a staff token.
import codec
import error
import json { Json }
import server/auth
import server/config
import server/http { IfSignedIn, Request, Response, Staff }
import server/verbs { Verbs }
import ./budget { Audience }
import ./catalog { Name }
import ./state { Responder, database, responder_role, staff_role }

// A responder's id begins with this, and nobody else's may.
const id_prefix = "responder:"

// STAFF_TOKENS may be JSON, where a name can hold a colon.
pub fn check_staff_names(staff: config.Tokens) {
  if staff.names().any(name => name.starts_with(id_prefix)) {
    fail error.other("a name in STAFF_TOKENS can't begin with responder:")
  }
}

pub fn sign_in(staff: config.Tokens, request: http.SignInRequest) -> auth.SignIn<Text> {
  // A caller's id and their role give the same audience, and agree on who is staff.
  claim if result is :known(known) {
    (audience_of_id(known.caller_id) is :responders) == (known.role == responder_role)
      and is_staff(known.caller_id) == (known.role == staff_role)
  }

  if auth.verify_token(request.bearer(), staff) is some(proof) {
    if proof.id.starts_with(id_prefix) { panic("a staff member has a responder's id") }
    return auth.by_proof(proof, staff_role)
  }

  auth.by_hash(request.bearer(), hash => {
    (name, _) =
      database.state().responders.find(it => it.key_hash, codec.hex(hash)) else return :unknown
    :found("{id_prefix}{name}", responder_role)
  })
}

// Only a responder's key opens the responders' share. Staff download as the public does.
pub fn audience_of(visitor: IfSignedIn<Text>) -> Audience {
  claim (result is :responders) == (visitor.caller is some(known) and known.role == responder_role)

  if visitor.caller?.role == responder_role { :responders } else { :public }
}

// The same, for code that's given only the caller's id.
pub fn audience_of_id(id: Str?) -> Audience {
  if id is some(known) and known.starts_with(id_prefix) { :responders } else { :public }
}

pub fn is_staff(id: Str?) -> Bool { id is some(known) and not known.starts_with(id_prefix) }

pub fn add_routes(edit router: http.Router<Text>) {
  router.read("GET /responders", list)
  router.write("POST /responders", issue_key)
  router.write("DELETE /responders/:name", revoke_key)
}

data Wanted is http.Query { from: Text = "" }
data ResponderView is Json { name: Text, issued_by: Text }
data ResponderPage is Json { responders: List<ResponderView>, next: Text? }

fn list(_: Staff<Text>, request: Request, wanted: Wanted) -> ResponderPage {
  database.read(request, state => {
    page = state.responders.all().page(wanted.from, 200, (name, responder) => {
      ResponderView { name, issued_by: responder.issued_by }
    })

    ResponderPage { responders: page.items, next: page.next }
  })
}

data NewResponder is Json { name: Name }

fn issue_key(caller: Staff<Text>, request: Request, new: NewResponder) -> Response {
  database.write(request, caller, (state, tx) => {
    if state.responders.has(new.name) {
      fail error.conflict("that responder already has a key", code: "name_taken")
    }

    key = auth.new_token()
    state.responders.insert(new.name, Responder {
      key_hash: codec.hex(key.hash),
      issued_by: tx.user_id,
    })

    http.json_of(201, ResponderView { name: new.name, issued_by: tx.user_id })
      .with_token("key", key)
  })
}

fn revoke_key(caller: Staff<Text>, request: Request, name: Name) -> Response {
  database.write(request, caller, (state, _) => {
    if not state.responders.has(name) { fail error.not_found() }
    state.responders.remove(name)
    http.empty(204)
  })
}
