// Who the dancers are. They join the dance in this order.
import extra/tui { Color }
import ./puzzle { max_troupe }

pub data Costume { name: Text, face: Text, fur: Color }

pub const costumes: [Costume; max_troupe] = [
  Costume { name: "Bramble", face: `}(oo){`, fur: :numbered(208) },
  Costume { name: "Tusk", face: `\(ww)/`, fur: :numbered(177) },
  Costume { name: "Mossback", face: `#(--)#`, fur: :numbered(113) },
  Costume { name: "Clanger", face: `d(OO)b`, fur: :numbered(220) },
  Costume { name: "Old Horn", face: `Y(..)Y`, fur: :numbered(211) },
  Costume { name: "Thistle", face: `>(^^)<`, fur: :numbered(80) },
  Costume { name: "Puddle", face: `~(uu)~`, fur: :numbered(180) },
]
