// The garden's plants, each drawn upward from the soil of its pot.
import ../rules/garden { Plant, Planting }

// A seedling is drawn smaller, by how much growing it has left.
pub view PottedPlant(planting: Planting?) {
  if planting is some(growing) {
    size = 1.0 - 0.55 * F64(growing.seasons_left) / F64(growing.plant.seasons_to_grow)
    <g class="plant" transform="scale({size.to_fixed(2)})"><Foliage plant={growing.plant}/></g>
  }
  <path fill="#b9613a" d="M-8,2h16l-2,11h-12Z"/>
  <path fill="#9c4c2c" d="M-8,2h16l-.4,2.4h-15.2Z"/>
  <rect fill="#cf7849" x="-9.5" y="-1" width="19" height="4" rx="1"/>
}

view Foliage(plant: Plant) {
  match plant {
    :turmeric => <g class="leaf-turmeric">
      for angle in [-30, 28, -12, 11] {
        <Blade height={0} angle={angle} length={42 - angle.abs() / 3} width={9}/>
      }
    </g>
    :almond => <g class="leaf-almond">
      <Sapling leaf_length={15} leaf_width={8} tiers={[13, 23, 32]}/>
    </g>
    :teak => <g class="leaf-teak"><Sapling leaf_length={19} leaf_width={14} tiers={[13, 28]}/></g>
    :lemongrass => for lean in -5..=5 {
      <path
        class="grass-blade"
        d="M{F64(lean) * 0.7},0q{lean},-{44 - lean.abs() * 3} {lean * 3},-{42 - lean * lean}"
      />
    }
    :cotton => {
      <Shrub/>
      for (x, y) in [(-11, -25), (0, -37), (11, -28), (4, -17)] key x {
        <path
          class="boll"
          d="M{x},{y + 3}a2.6,2.6 0 1 1 -2.6,-4a2.7,2.7 0 1 1 5.2,0a2.6,2.6 0 1 1 -2.6,4Z"
        />
      }
    }
    :jasmine => {
      <Shrub/>
      <path
        class="web"
        d="M0,-37L11,-28L1,-16L-11,-25ZM0,-32L6,-27L0,-21L-6,-26ZM0,-37L1,-16M-11,-25L11,-28"
      />
      <circle cy="-26.5" r="1.5" fill="#40342c"/>
      for (x, y) in [(-12, -25), (0, -38), (12, -28), (-7, -12), (9, -14)] key x {
        <circle class="blossom" cx={x} cy={y} r="1.5"/>
      }
    }
  }
}

view Sapling(leaf_length: Int, leaf_width: Int, tiers: [Int]) {
  top = tiers.last() else return

  <path class="wood" d="M0,0V-{top}"/>
  for height in tiers {
    for angle in [-62, 62] {
      <Blade height={height} angle={angle} length={leaf_length} width={leaf_width}/>
    }
  }
  <Blade height={top} angle={0} length={leaf_length} width={leaf_width}/>
}

view Shrub() {
  <path class="wood" d="M0,0V-36M0,-8Q-9,-13 -11,-24M0,-11Q9,-16 11,-27"/>
  <g class="leaf-almond">
    for (height, angle) in [(5, -70), (7, 68), (16, -30), (22, 35), (27, -42)] key height {
      <Blade height={height} angle={angle} length={12} width={7}/>
    }
  </g>
}

view Blade(height: Int, angle: Int, length: Int, width: Int) {
  <g transform="translate(0 -{height}) rotate({angle})">
    <path
      class="blade"
      d="M0,0Q{width},-{length * 2 / 3} 0,-{length}Q-{width},-{length * 2 / 3} 0,0Z"
    />
    <path class="midrib" d="M0,0V-{length - 3}"/>
  </g>
}
