// All that the plant file describes, and the part of it that a command runs. Each mineral costs
// time in every second of a simulation, so a part leaves out those that are never fed.
import ./breakage { Split }
import ./plant { Plant, Recipe }
import ./sections { Mistake }
import ./tolerance { Limits, Points, Tolerance }

// A mineral's position here isn't its position in a part. So the whole plant and its recipes stay
// in this module, and other code can't mix the two up.
pub type Works { whole: Plant }

// One of the file's recipes.
pub type RecipeId { position: Size }

pub fn Works.new(take whole: Plant) -> Works { Works { whole } }

// `line` is where another file asks for it, if one does.
pub fn Works.find_recipe(self, name: Str, line: Int? = none) -> RecipeId {
  position = @whole.recipes.find_where(recipe => recipe.name == name) else {
    known = @whole.recipes.map(recipe => recipe.name).join(", ")
    fail Mistake { line, message: "there's no recipe \"{name}\", only {known}" }
  }

  RecipeId { position }
}

fn Works.recipe(self, id: RecipeId) -> read Recipe { @whole.recipes[id.position] }

// The plant that runs some of the recipes, and how it lines up with the file.
pub type Part {
  pub readonly works: read Works,
  pub readonly plant: Plant,
  // One for each of the plant's recipes.
  ids: List<RecipeId>,
  // The position in the file of each of the plant's minerals.
  fed: List<Size>,
}

// Just these recipes, and just the minerals that they have. A recipe may be named many times.
pub fn Works.part(self, wanted: [RecipeId]) -> Part {
  claim result.works == self
  claim result.plant
    == Plant { ..@whole, minerals: result.plant.minerals, recipes: result.plant.recipes }

  // Each mineral that's fed is kept as it is, and no other.
  claim result.fed == @fed_minerals(result.ids)
  claim result.plant.minerals.size == result.fed.size
    and every at, mineral in result.fed { result.plant.minerals[at] == @whole.minerals[mineral] }

  // So is each recipe that's wanted, apart from the minerals that are left out.
  claim every id: RecipeId { result.ids.has(id) == wanted.has(id) }
  claim result.plant.recipes.size == result.ids.size
  claim every id in wanted { is_same_recipe(result.recipe(id), @recipe(id), result.fed) }

  ids = Set.of(wanted).keys()
  fed = @fed_minerals(ids)
  plant = Plant {
    ..@whole,
    minerals: fed.map(mineral => @whole.minerals[mineral]),
    recipes: ids.map(id => cut_down(@recipe(id), fed)),
  }

  Part { works: self, plant, ids, fed }
}

// The plant that runs just one recipe, and that recipe.
pub fn Works.alone(self, id: RecipeId) -> (Plant, Recipe) {
  part = @part([id])
  (part.plant, part.recipe(id))
}

fn Works.fed_minerals(self, ids: [RecipeId]) -> List<Size> {
  claim every mineral in result { mineral < @whole.minerals.size }
  claim every mineral in 0..@whole.minerals.size {
    result.has(mineral) == any id in ids {
      @whole.recipes.get(id.position)?.minerals.percents.get(mineral) is some(percent)
        and percent > 0
    }
  }

  @all_minerals().filter(mineral => ids.any(id => @recipe(id).has(mineral)))
}

fn Works.all_minerals(self) -> List<Size> { List.filled_by(@whole.minerals.size, at => at) }

// It has the name and the target of the one in the file, and its percentage of each fed mineral.
spec fn is_same_recipe(recipe: Recipe, listed: Recipe, fed: [Size]) -> Bool {
  recipe.name == listed.name and recipe.target == listed.target and every at, mineral in fed {
    recipe.minerals.percents.get(at) is some(percent)
      and listed.minerals.percents.get(mineral) == percent
  }
}

fn cut_down(recipe: Recipe, fed: [Size]) -> Recipe {
  percents = fed.map(mineral => recipe.minerals.percents[mineral])
  Recipe { ..recipe, minerals: Split.of(percents) else panic("only zeros are left out") }
}

pub fn Part.recipe(self, id: RecipeId) -> read Recipe {
  @plant.recipes[@ids.find(id) else panic("the part was made for this recipe")]
}

// The limits of the plant's minerals depend on all the file's recipes, and not just on its own.
pub fn Part.limits(self, tolerance: Tolerance) -> Limits {
  claim result.are_taken_from(tolerance, @works.whole.recipes, @fed)

  Limits(tolerance, @works.whole.recipes, @fed)
}

// All the file's minerals, in its order, whether or not they're fed.
pub fn Part.listed_names(self) -> List<Text> { @works.whole.minerals.map(mineral => mineral.name) }

// The limit of each of the file's minerals, while one of the part's recipes is being fed.
pub fn Part.listed_limits(self, recipe: Recipe, tolerance: Tolerance) -> List<Points> {
  limits = Limits(tolerance, @works.whole.recipes, @works.all_minerals())
  percents = @as_listed(recipe.minerals.percents, 0)
  List.filled_by(percents.size, mineral => limits.limit_on(mineral, percents[mineral]))
}

// A value for each of the file's minerals, from one for each of the plant's.
pub fn Part.as_listed<T: Copy>(self, values: [T], unfed: T) -> List<T> {
  var listed = List.filled(@works.whole.minerals.size, unfed)
  for at, mineral in @fed { listed[mineral] = values[at] }
  listed
}
