// All that --makeup adds to a chart.
import ./generation { Generation }
import ./scheme { Scheme }

// There's a generation for each lot.
pub data Makeup { generations: List<Generation> }

pub fn of(scheme: Scheme) -> Makeup { Makeup { generations: generation.of_each(scheme) } }

pub fn Makeup.label_of(self, id: Int) -> Text? { @generations[id].label() }
