// A plan's scene for each stance and change that its sofa can take. A margin makes the sofa
// larger and taller in each of them, so the search and the checks needn't know about it.
import ./plan { Plan }
import ./scene { Scene }
import ./space { Margin, Rect }
import ./stance { Layer }
import ./walls { walls_of }

// The scenes are in the order of `Layer.all`. A sofa that stays upright has only the first.
pub type Scenes {
  pub readonly all: List<Scene>,
  pub readonly has_height: Bool,
  pub readonly margin: Margin,
  // The cap leaves out the plan, but not the ceilings that each further layer has a copy of.
  pub readonly extra_bytes: Size,
}
  claim @all.size == 1 or @all.size == Layer.all.size
  claim every index, scene in @all {
    Int(scene.layer) == index
      and scene.extent == @all[0].extent
      and scene.start == @all[0].start
      and scene.goal == @all[0].goal
  }

// That's two nodes of a tree, and the list that it was made from.
const bytes_per_ceiling = 64

pub fn Scenes.of(plan: Plan, margin: Margin = 0) -> Scenes {
  claim (result.all.size > 1) == (plan.height is not none and plan.sofa.size == 1)
  claim result.margin == margin
  claim result.all[0].turned_sofas[0] == plan.sofa.map(part => part.grown(margin))
  claim result.all[0].start == plan.start, result.all[0].goal == plan.goal

  claim every scene in result.all {
    every area: Rect {
      scene.floors.has(area) == plan.floors.any(floor => floor.area == area)
    }
  }

  claim if plan.height is none {
    every wall: Rect { result.all[0].walls.has(wall) == walls_of(plan).has(wall) }
  }

  // Each layer has its own footprint, and just the ceilings that it doesn't pass under.
  claim if plan.bulk() is some(sofa) {
    every scene in result.all {
      bulk = scene.layer.bulk(sofa)
      (scene.layer is :upright or scene.turned_sofas[0] == [bulk.footprint().grown(margin)])
        and every wall: Rect {
          scene.walls.has(wall)
            == (walls_of(plan).has(wall) or plan.ceilings_up_to(bulk.height + margin).has(wall))
        }
    }
  }

  var all: List<Scene> = [Scene.of(plan, margin)], extra_bytes = 0
  if plan.bulk() is some(sofa) and plan.sofa.size == 1 {
    for layer in Layer.all[1..] {
      bulk = layer.bulk(sofa)
      low_ceilings = plan.ceilings_up_to(bulk.height + margin)
      extra_bytes += low_ceilings.size * bytes_per_ceiling
      all.push(all[0].in_layer(layer, [bulk.footprint().grown(margin)], low_ceilings))
    }
  }

  Scenes { all, has_height: plan.height is not none, margin, extra_bytes }
}

pub fn Scenes.upright(self) -> read Scene { @all[0] }
pub fn Scenes.has(self, layer: Layer) -> Bool { Int(layer) < @all.size }
pub fn Scenes.at(self, layer: Layer) -> read Scene { @all[Int(layer)] }
