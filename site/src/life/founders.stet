// The larvae that a lineage can start from, each named for the waters that it came from.
import json { Json }
import ./genes { Genes }

pub table Founder | home: Str   | character: Str {
  rapallo         | "Rapallo"   | "Thrifty and forgiving. A good first jellyfish."
  shirahama       | "Shirahama" | "Nervous. It's the quickest to grow young."
  bocas           | "Bocas"     | "Fast, hungry and far too calm for its own good."
}

pub Founder is Json

pub table genes_of(founder: Founder) -> Genes {
  :rapallo   => Genes { hue: 188, tentacles: 18, speed: 2, thrift: 3, calm: 2 }
  :shirahama => Genes { hue: 305, tentacles: 24, speed: 1, thrift: 2, calm: 1 }
  :bocas     => Genes { hue: 42, tentacles: 12, speed: 3, thrift: 1, calm: 3 }
}
