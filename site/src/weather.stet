// Tonight's storm, which is saved in the browser.
import storage
import ./runoff { Rain, Storm }

live saved = storage.slot("storm", Storm.heavy)

pub live storm = @saved.value
pub live rain: Rain = @storm.rain

pub fn choose(chosen: Storm) { @saved.set(chosen) }
