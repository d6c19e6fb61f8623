// Counts each notice's downloads that are under way, by audience and language. Resumes count too.
import tasks { Notify }
import ./catalog { EditionSize }
import ./demand { Topic }

// An edition, by its version's number and its size. Two of one size count as one.
pub data File { number: Int, size: EditionSize }

// Each download is kept under its file, and also under none.
pub type Downloads { keys: Map<(Topic, File?), Set<Notify>> = Map() }

pub locked port UnderWay = Downloads { count, add, remove }

pub fn Downloads.new() -> Downloads { Downloads {} }

// Returns how many are of this file, and how many aren't. With no file, they're all in the first.
pub fn Downloads.count(self, topic: Topic, file: File?) -> (Size, Size) {
  (matching, all) = (@keys.get((topic, file))?.size else 0, @keys.get((topic, none))?.size else 0)
  (matching, all - matching)
}

pub fn Downloads.add(edit self, topic: Topic, file: File, key: Notify) {
  for under in [some(file), none] { @keys.get_or_insert((topic, under), Set()).add(key) }
}

pub fn Downloads.remove(edit self, topic: Topic, file: File, key: Notify) {
  for under in [some(file), none] {
    edit keys = @keys.get((topic, under)) else continue
    _ = keys.swap_remove(key)
    if keys.is_empty() { _ = @keys.swap_remove((topic, under)) }
  }
}

// One download, which counts until this is dropped, however the request ends.
pub unique type Download { topic: Topic, file: File, key: Notify }
  cleanup UnderWay.remove(topic, file, key)

pub fn begin(topic: Topic, file: File) -> Download {
  download = Download { topic, file, key: Notify.new() }
  UnderWay.add(topic, file, download.key)
  download
}
