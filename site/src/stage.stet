// The kitchen table, with whatever is on it at the moment.
import ./dish { Dish, Rim }
import ./game
import ./geometry
import ./lattice { Pass }
import ./mat { Aim, Mat }
import ./pastry { Pastry }
import ./pressable { Pressable }

pub view Stage() {
  <Pressable class="table">
    <svg viewBox="-500 -500 1000 1000" role="img" aria-label={game.recipe.title}>
      <clipPath id="trim"><circle r={geometry.trim_radius}/></clipPath>
      if game.phase == :choosing { <Sample/> } else { <Workbench/> }
    </svg>
    if banner(game.phase) is some(words) { <p class="banner">{words}</p> }
  </Pressable>
}

table banner(phase: game.Phase) -> Str? {
  :ready    => "Press the button to begin"
  :paused   => "Paused. Press the button to go on"
  :resuming => "Get ready…"
  else      => none
}

view Sample() {
  <g class="sample" key={game.recipe.name}>
    <Dish recipe={game.recipe}/>
    <g clip-path="url(#trim)"><Pastry lattice={game.recipe.sample()} is_baked={true}/></g>
    <Rim is_baked={true}/>
  </g>
}

view Workbench() {
  live lattice = game.loom.lattice
  live aim = if game.is_held { Pass.over } else { :under }

  <Mat width={@lattice.width}/>
  <Pastry lattice={@lattice} tip={game.loom.tip()} aim={@aim}/>
  if game.loom.tip() is some(tip) { <Aim lattice={@lattice} tip={tip} pass={@aim}/> }
}
