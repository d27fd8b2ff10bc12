import ./circuit { Circuit }
import ./plant_file
import ./sample_files { navy_file }
import ./samples { Sketch }

// For the tests of other modules, which may run a plant with all of its minerals.
pub fn whole_plant(works: Works) -> Plant { works.whole }

test "a part has each recipe once, and only their minerals" {
  works = plant_file.read(navy_file)
  (wall, floor) = (works.find_recipe("wall"), works.find_recipe("floor tile"))
  part = works.part([floor, wall, floor])
  expect part.plant.minerals.map(mineral => mineral.name) == ["clay", "sand"]
  expect part.plant.recipes.size == 2
  expect part.recipe(wall).minerals.percents == [80, 20]
  expect part.recipe(floor).minerals.percents == [50, 50]
  expect part.as_listed([1, 2], 0) == [0, 1, 2]
}

test "a part's limits come from all the file's recipes" {
  works = plant_file.read(navy_file)
  part = works.part([works.find_recipe("navy")])
  expect part.limits(0.5).least_percents == [0.4, 50, 20]
}

test "leaving out the minerals that aren't fed changes no microgram of the rest" (sketch: Sketch) {
  whole = sketch.plant()
  (plant, recipe) = Works(whole).alone(RecipeId { position: 0 })
  var with_all = Circuit.empty(whole), with_fed = Circuit.empty(plant)
  _ = with_all.run(whole, whole.recipes[0], 36, 10)
  _ = with_fed.run(plant, recipe, 36, 10)
  expect with_fed.stocks == with_all.stocks.filter(stock => stock.fed.sum() > 0)
}
