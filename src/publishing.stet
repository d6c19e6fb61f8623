// The routes by which staff prepare and publish notices.
import json { Json }
import server/http { Request, Response, Staff }
import server/verbs { Verbs }
import ./catalog { Name, Title, Urgency, Version }
import ./state { database }

pub fn add_routes(edit router: http.Router<Text>) {
  router.write("POST /notices/:name/versions", add_draft)
}

data VersionView is Json { number: Int, title: Text, urgency: Urgency }

data NewDraft is Json { title: Title, urgency: Urgency }

fn add_draft(caller: Staff<Text>, request: Request, name: Name, new: NewDraft) -> Response {
  database.write(request, caller, (state, _) => {
    number = state.versions.count_under(name) + 1
    state.versions.insert((name, number), Version { title: new.title, urgency: new.urgency })
    http.json_of(201, VersionView { number, title: new.title, urgency: new.urgency })
  })
}
