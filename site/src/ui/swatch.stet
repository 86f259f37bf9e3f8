import ../art/cradle { Thread }
import ../rules/record { Material }

// A small picture of a material, to go beside its name.
pub view Swatch(material: Material) {
  <svg viewBox="0 0 20 14" width="34" height="24" aria-hidden="true">
    match material {
      :fiber(fiber) => {
        <rect width="20" height="14" rx="4" fill="#4c7a34"/>
        <Thread fiber={fiber} path="M3,9C7,-1 11,16 17,5"/>
      }
      :leaf(leaf) => <g class="leaf-{leaf.name}">
        <path fill="var(--leaf)" d="M0,9Q8,-4 20,5Q12,18 0,9Z"/>
        <path stroke="var(--vein)" stroke-width="0.6" d="M1,8.8L17,5.6"/>
      </g>
    }
  </svg>
}
