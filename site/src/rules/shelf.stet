// All of a potter's sheets, as the browser keeps them.
import json { Json }
import ./samples { Sample }

// `good_text` is the last version that could be drawn, so that its drawing outlasts a reload.
pub data Saved { key id: Int, text: Text, good_text: Text }
pub Saved is Json

pub data Shelf { sheets: List<Saved>, next_id: Int } where not sheets.is_empty()
pub Shelf is Json

pub fn Shelf.of_samples() -> Shelf {
  shown = [Sample.jar, Sample.bowl, Sample.caddy, Sample.carafe]
  sheets = shown.map(sample => Saved { id: Int(sample), text: sample.text, good_text: sample.text })
  Shelf { sheets, next_id: Sample.all.size }
}

// Another tab may have deleted the sheet that's wanted, and then the first one stands in for it.
pub fn Shelf.find_or_first(self, id: Int) -> Saved {
  @sheets.first_where(saved => saved.id == id) else @sheets[0]
}

// Replaces the sheet that has the same id, or else puts this one in its place in the order.
pub fn Shelf.put(edit self, saved: Saved) {
  claim @sheets.has(saved)
  claim every other in old @sheets { other.id == saved.id or @sheets.has(other) }

  match @sheets.find_where(other => other.id == saved.id) {
    some(at) => @sheets[at] = saved
    none => @sheets.insert(@sheets.count(other => other.id < saved.id), saved)
  }
}

// Returns the new sheet's id.
pub fn Shelf.add(edit self, text: Str, good_text: Str) -> Int {
  id = @next_id
  @next_id += 1
  @put(Saved { id, text, good_text })
  id
}

// The only sheet on a shelf isn't removed.
pub fn Shelf.remove(edit self, id: Int) -> Saved? {
  if @sheets.size == 1 { return none }
  @sheets.remove(try @sheets.find_where(saved => saved.id == id))
}
