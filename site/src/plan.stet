// The foreman's layout, which is saved in the browser.
import storage
import ./layout { Layout, Refusal }
import ./pieces { Piece }

live saved = storage.slot("layout", Layout())

pub live current = @saved.value

pub fn place(piece: Piece) fails Refusal { @saved.change(it => it.place(piece)) }
