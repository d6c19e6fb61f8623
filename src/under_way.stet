// Counts each notice's downloads that are under way, by audience and language. Resumes count too.
import tasks { Notify }
import ./demand { Topic }

pub type Downloads { keys: Map<Topic, Set<Notify>> = Map() }

pub locked port UnderWay = Downloads { count, add, remove }

pub fn Downloads.new() -> Downloads { Downloads {} }

pub fn Downloads.count(self, topic: Topic) -> Size { @keys.get(topic)?.size else 0 }

pub fn Downloads.add(edit self, topic: Topic, key: Notify) {
  @keys.get_or_insert(topic, Set()).add(key)
}

pub fn Downloads.remove(edit self, topic: Topic, key: Notify) {
  edit keys = @keys.get(topic) else return
  _ = keys.swap_remove(key)
  if keys.is_empty() { _ = @keys.swap_remove(topic) }
}

// One download, which counts until this is dropped, however the request ends.
pub unique type Download { topic: Topic, key: Notify } cleanup UnderWay.remove(topic, key)

pub fn begin(topic: Topic) -> Download {
  download = Download { topic, key: Notify.new() }
  UnderWay.add(topic, download.key)
  download
}
