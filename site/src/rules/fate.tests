import ./cloth { Cloth, Distance }
import ./panel { Panel, Shape, pieces_of }
import ./plan { Plan }
import ./search { lay_out }

// On sound cloth two skirts lie side by side from 0 to 100, and the slub is across both.
fn fate_at(along: Distance) -> Text {
  skirts = Panel { name: "Skirt", shape: Shape { length: 100, width: 50, hem: 10 }, quantity: 2 }
  slub = Flaw { number: 1, is_visible: false, along, across: 49, length: 2, width: 2 }
  bolt = lay_out(Cloth { length: 200, width: 100 }, [slub], pieces_of([skirts]))
  fate_of(slub, Progress.uncut(Plan(bolt)))
}

test fate_at {
  89  => "Cut around"
  90  => "In the hem of A1 and A2"
  99  => "In the hem of A1 and A2"
  100 => "In the uncut cloth"
  199 => "In the uncut cloth"
  200 => "Off the cloth"
}
