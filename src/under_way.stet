// Counts each notice's downloads that are under way, by audience and language. Resumes count too.
import tasks { Notify }
import ./catalog { EditionSize }
import ./choice { Counts }
import ./demand { Topic }

// An edition, by its version's number and its size. Two of one size count as one.
pub data File { number: Int, size: EditionSize }

pub type Downloads { by_topic: Map<Topic, Map<File, Set<Notify>>> = Map() }

pub locked port UnderWay = Downloads { count, add, remove }

pub fn Downloads.new() -> Downloads { Downloads {} }

pub fn Downloads.count(self, topic: Topic, lightest: File) -> Counts {
  by_file = @by_topic.get(topic) else return Counts {}
  var counts = Counts {}
  for file, keys in by_file {
    if file == lightest { counts.of_lightest = keys.size } else { counts.of_others += keys.size }
  }

  counts
}

pub fn Downloads.add(edit self, topic: Topic, file: File, key: Notify) {
  @by_topic.get_or_insert(topic, Map()).get_or_insert(file, Set()).add(key)
}

pub fn Downloads.remove(edit self, topic: Topic, file: File, key: Notify) {
  edit by_file = @by_topic.get(topic) else return
  edit keys = by_file.get(file) else return
  _ = keys.swap_remove(key)
  if keys.is_empty() { _ = by_file.swap_remove(file) }
  if by_file.is_empty() { _ = @by_topic.swap_remove(topic) }
}

// One download, which counts until this is dropped, however the request ends.
pub unique type Download { topic: Topic, file: File, key: Notify }
  cleanup UnderWay.remove(topic, file, key)

pub fn begin(topic: Topic, file: File) -> Download {
  download = Download { topic, file, key: Notify.new() }
  UnderWay.add(topic, file, download.key)
  download
}

test "each download counts once, in its own topic, and nothing is kept once they've ended" {
  (topic, other) = (Topic { audience: :public, name: "a" }, Topic { audience: :public, name: "b" })
  (text, map) = (File { number: 2, size: 10 }, File { number: 2, size: 900 })
  old_text = File { ..text, number: 1 }
  begun = [(topic, text), (topic, text), (topic, map), (topic, old_text), (other, text)]
  keys = begun.map(_ => Notify.new())
  var downloads = Downloads.new()
  for i, (whose, file) in begun { downloads.add(whose, file, keys[i]) }
  expect downloads.count(topic, text) == Counts { of_lightest: 2, of_others: 2 }
  expect downloads.count(other, map) == Counts { of_lightest: 0, of_others: 1 }

  for i, (whose, file) in begun { downloads.remove(whose, file, keys[i]) }
  expect downloads.by_topic.is_empty()
}
