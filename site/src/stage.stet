// The kitchen table, with whatever is on it at the moment.
import ./dish { Dish, Rim, Steam }
import ./faults { Faults }
import ./game
import ./geometry
import ./lattice { Pass }
import ./mat { Aim, Dots, Mat }
import ./pastry { Pastry }
import ./pressable { Pressable }
import ./rosette { Rosette }
import ./timing

pub view Stage() {
  <Pressable class="table">
    <svg
      viewBox="-500 -500 1000 1000"
      role="img"
      aria-label={game.recipe.title()}
      style.--lift-start="{timing.lift_start}ms"
      style.--lift-time="{timing.lift_time}ms"
      style.--fall-start="{timing.fall_start}ms"
      style.--fall-time="{timing.fall_time}ms"
      style.--carry-time="{timing.carry_time}ms"
      style.--crimp-time="{timing.crimp_time}ms"
      style.--browning-time="{timing.browning_time}ms"
    >
      <clipPath id="trim"><circle r={geometry.trim_radius}/></clipPath>
      if game.phase == :choosing { <Sample/> } else { <Workbench/> }
    </svg>
    <div class="oven" class.hot={game.phase == :baking}></div>
    if banner(game.phase) is some(words) { <p class="banner">{words}</p> }
    if not game.would_drop.is_empty() { <p class="banner">"Too loose to weave or print"</p> }
  </Pressable>
}

table banner(phase: game.Phase) -> Str? {
  :ready    => "Press the button to begin"
  :paused   => "Paused. Press the button to go on"
  :resuming => "Get ready…"
  else      => none
}

view Sample() {
  <g class="sample" key={game.recipe.key()}>
    <Dish classic={game.recipe.fruit()}/>
    <g clip-path="url(#trim)"><Pastry lattice={game.recipe.goal()} is_baked={true}/></g>
    <Rim is_baked={true}/>
    <Steam/>
  </g>
}

// The view follows the lattice. So when that's carried, the mat slides away and the pie slides in.
view Workbench() {
  live lattice = game.loom.lattice
  live aim = if game.is_held { Pass.over } else { :under }
  live is_baked = game.phase is :baking | :served
  live is_on_pie = game.phase == :crimping or @is_baked

  <g class="workbench {game.phase.name}" class.on-pie={@is_on_pie}>
    <g class="mat-place"><Mat width={@lattice.width}/></g>
    <g class="pie-place"><Dish classic={game.recipe.fruit()}/></g>
    <g class="lattice-place" clip-path={if @is_on_pie { "url(#trim)" } else { "none" }}>
      <Pastry
        lattice={@lattice}
        tip={game.loom.tip()}
        aim={@aim}
        dropped={game.bake?.dropped.keys() else []}
        is_baked={@is_baked}
      />
    </g>
    if game.is_practice and game.is_at_loom {
      <Dots lattice={@lattice} goal={game.recipe.goal()}/>
    }
    if game.loom.tip() is some(tip) { <Aim lattice={@lattice} tip={tip} pass={@aim}/> }
    if @is_on_pie { <Rim is_baked={@is_baked} is_fresh={true}/> }
    if game.phase == :served and game.bake is some(bake) {
      <Steam/>
      if game.shows_faults { <Faults bake={bake}/> }
      if bake.stars() == 3 { <Rosette/> }
    }
  </g>
}
