// The operator's list of yarn batches and machines.
import json { Json }
import ./machine { Machine }
import ./swatch { Swatch }

pub data Catalog is Json { batches: Map<Text, Swatch>, machines: Map<Text, Machine> }

pub type Unknown = batch | machine

pub fn Catalog.look_up(self, batch: Str, machine_name: Str) -> (Swatch, Machine) fails Unknown {
  (@batches.get(batch) else fail :batch, @machines.get(machine_name) else fail :machine)
}

// The catalog that's in use. A request gets it once, so a reload can't give it a swatch from one
// version and a machine from another.
pub shared port Current = Latest { get, replace }

pub data Latest { catalog: Frozen<Catalog> }

fn Latest.get(self) -> Frozen<Catalog> { @catalog }
fn Latest.replace(edit self, take catalog: Frozen<Catalog>) { @catalog = catalog }
