// A plan's scene for each stance and change that its sofa can take. A margin makes the sofa
// larger and taller in each of them, so the search and the checks needn't know about it.
import ./exact { ExactPose, a_grown_part_touches_what_is_near }
import ./plan { Plan }
import ./scene { Building, Scene }
import ./space { Margin, Rect, are_grown, units_per_mm }
import ./stance { Layer }
import ./walls { walls_of }

// The scenes are in the order of `Layer.all`. A sofa that stays upright has only the first.
pub type Scenes {
  pub readonly all: List<Scene>,
  pub readonly has_height: Bool,
  pub readonly margin: Margin,
  // The cap leaves out the plan, but not the ceilings that each further layer has a copy of.
  pub readonly extra_bytes: Size,
}
  claim @all.size == 1 or @all.size == Layer.all.size
  claim every index, scene in @all {
    Int(scene.layer) == index
      and scene.extent == @all[0].extent
      and scene.start == @all[0].start
      and scene.goal == @all[0].goal
  }

// That's two nodes of a tree, and the list that it was made from.
const bytes_per_ceiling = 64

pub fn Scenes.of(plan: Plan, margin: Margin = 0) -> Scenes {
  claim (result.all.size > 1) == (plan.height is not none and plan.sofa.size == 1)
  claim result.margin == margin
  claim are_grown(result.all[0].turned_sofas[0], plan.sofa, margin)
  claim result.all[0].start == plan.start, result.all[0].goal == plan.goal

  claim every scene in result.all {
    every area: Rect {
      scene.floors.has(area) == plan.floors.any(floor => floor.area == area)
    }
  }

  claim if plan.height is none {
    every wall: Rect { result.all[0].walls.has(wall) == walls_of(plan).has(wall) }
  }

  // Each layer has its own footprint, and just the ceilings that it doesn't pass under.
  claim if plan.bulk() is some(sofa) {
    every scene in result.all {
      bulk = scene.layer.bulk(sofa)
      (scene.layer is :upright or are_grown(scene.turned_sofas[0], [bulk.footprint()], margin))
        and every wall: Rect {
          scene.walls.has(wall)
            == (walls_of(plan).has(wall) or plan.ceilings_up_to(bulk.height + margin).has(wall))
        }
    }
  }

  building = Building.of(plan)
  layer_count = if plan.height is not none and plan.sofa.size == 1 { Layer.all.size } else { 1 }
  all = Layer.all[..layer_count].map(layer => Scene.of(plan, building, layer, margin))
  extra_bytes = all[1..].sum(scene => scene.walls.ceiling_count()) * bytes_per_ceiling
  Scenes { all, has_height: plan.height is not none, margin, extra_bytes }
}

// Rule 7. A safe route touches nothing in its scenes, and this is what that means for the sofa at
// its true size. Each wall is more than the margin away, and each ceiling is that far above or
// aside.
pub proof fn touching_nothing_keeps_the_margin(
  plan: Plan,
  margin: Margin,
  layer: Layer,
  pose: ExactPose,
  part: Rect,
) {
  spec room = margin * units_per_mm
  claim if Scenes.of(plan, margin) returns scenes
      and scenes.has(layer)
      and not scenes.at(layer).touches_wall(pose)
      and plan.footprint(layer).has(part) {
    (every wall in walls_of(plan) { not pose.comes_within(room, part, wall) })
      and if plan.bulk() is some(sofa) {
        every ceiling in plan.ceilings {
          ceiling.headroom - layer.bulk(sofa).height > margin
            or not pose.comes_within(room, part, ceiling.area)
        }
      }
  }

  if Scenes.of(plan, margin) returns scenes
      and scenes.has(layer)
      and plan.footprint(layer) returns parts {
    scene = scenes.at(layer)
    prove every index, held in parts {
      every wall: Rect {
        if scene.walls.has(wall) and pose.comes_within(room, held, wall) {
          scene.touches_wall(pose)
        }
      }
    } by {
      a_grown_part_touches_what_is_near(pose, room, held, scene.turned_sofas[0][index], wall)
    }
  }
}

pub fn Scenes.upright(self) -> read Scene { @all[0] }
pub fn Scenes.has(self, layer: Layer) -> Bool { Int(layer) < @all.size }
pub fn Scenes.at(self, layer: Layer) -> read Scene { @all[Int(layer)] }
