import ./dish { Dish, Rim }
import ./geometry
import ./pastry { Pastry }
import ./recipe { Recipe }

var recipe = Recipe.blueberry

view Page() {
  <main>
    <div class="table">
      <svg viewBox="-500 -500 1000 1000" role="img" aria-label={@recipe.title}>
        <clipPath id="trim"><circle r={geometry.trim_radius}/></clipPath>
        <Dish recipe={@recipe}/>
        <g clip-path="url(#trim)"><Pastry lattice={@recipe.sample()} is_baked={true}/></g>
        <Rim is_baked={true}/>
      </svg>
    </div>
  </main>
}
