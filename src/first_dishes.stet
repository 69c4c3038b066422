// The collection that a new cook starts with. Each dish serves one or two.
import ./dishes { Dish, Job, JobMinutes, Minutes, Place, Way }

fn hands(title: Str, minutes: JobMinutes, place: Place, may_wait: Minutes) -> Job {
  Job { usual: Way { title, minutes }, effort: :hands_on, place, may_wait }
}

fn wait(title: Str, minutes: JobMinutes, place: Place, may_wait: Minutes) -> Job {
  Job { usual: Way { title, minutes }, effort: :waiting, place, may_wait }
}

fn or_quicker(take job: Job, title: Str, minutes: JobMinutes) -> Job {
  Job { ..job, quicker: Way { title, minutes } }
}

pub const all: List<Dish> = [
  Dish {
    name: "Roast chicken thighs",
    degrees: 400,
    keeps_warm: 15,
    jobs: [
      or_quicker(
        hands("Oil and season the chicken, then wash your hands", 6, :counter, 20),
        "Use ready-seasoned chicken, then wash your hands",
        2,
      ),
      hands("Put the chicken in the oven", 1, :oven, 0),
      wait("The chicken roasts", 35, :oven, 5),
      hands("Check it's 165°F (74°C) inside, and take it out", 2, :oven, 0),
      wait("The chicken rests", 5, :counter, 10),
    ],
  },
  Dish {
    name: "Baked salmon",
    degrees: 375,
    keeps_warm: 10,
    jobs: [
      hands("Lay the salmon on foil, with butter and lemon", 4, :counter, 15),
      hands("Put the salmon in the oven", 1, :oven, 0),
      wait("The salmon bakes", 15, :oven, 2),
      hands("Check that it flakes, and take it out", 1, :oven, 5),
    ],
  },
  Dish {
    name: "Pork chops",
    keeps_warm: 10,
    jobs: [
      hands("Season the chops, then wash your hands", 3, :counter, 20),
      hands("Fry the chops on both sides, to 145°F (63°C) inside", 12, :burner, 0),
      wait("The chops rest on a plate", 3, :counter, 7),
    ],
  },
  Dish {
    name: "Sausages and onions",
    keeps_warm: 20,
    jobs: [
      or_quicker(hands("Peel and slice an onion", 5, :counter, 45), "Use frozen sliced onion", 1),
      hands("Brown the sausages, and add the onion", 6, :burner, 0),
      wait("The sausages cook on low heat, with the lid on", 12, :burner, 4),
      hands("Check they're cooked through, and dish them up", 2, :burner, 6),
    ],
  },
  Dish {
    name: "Cheese omelet",
    jobs: [
      or_quicker(
        hands("Grate the cheese and beat the eggs", 5, :counter, 20),
        "Use ready-grated cheese, and beat the eggs",
        2,
      ),
      hands("Cook the omelet until it's set, and fold it", 5, :burner, 2),
    ],
  },
  Dish {
    name: "Mashed potatoes",
    keeps_warm: 30,
    jobs: [
      or_quicker(
        hands("Peel and cut up the potatoes", 8, :counter, 45),
        "Leave the skins on, and just cut up the potatoes",
        3,
      ),
      hands("Put the potatoes on in salted water", 2, :burner, 0),
      wait("The potatoes come to a boil and cook", 22, :burner, 4),
      hands("Drain, mash with butter, and spoon into a bowl", 5, :pan, 10),
    ],
  },
  Dish {
    name: "Baked potatoes",
    degrees: 425,
    keeps_warm: 40,
    jobs: [
      hands("Scrub the potatoes, and prick them with a fork", 3, :counter, 60),
      hands("Put the potatoes in the oven", 1, :oven, 0),
      wait("The potatoes bake", 55, :oven, 10),
      hands("Take the potatoes out", 1, :oven, 10),
    ],
  },
  Dish {
    name: "Rice",
    keeps_warm: 20,
    jobs: [
      hands("Rinse the rice, and measure out twice as much water", 3, :counter, 30),
      hands("Bring the rice to a boil, cover it and turn it to low", 4, :burner, 0),
      wait("The rice simmers", 15, :burner, 2),
      hands("Fluff the rice into a bowl, and cover it", 2, :pan, 12),
    ],
  },
  Dish {
    name: "Roasted carrots",
    degrees: 400,
    keeps_warm: 20,
    jobs: [
      or_quicker(
        hands("Peel, cut and oil the carrots", 7, :counter, 45),
        "Use a bag of baby carrots, and oil them",
        2,
      ),
      hands("Put the carrots in the oven", 1, :oven, 0),
      wait("The carrots roast", 25, :oven, 5),
      hands("Take the carrots out", 1, :oven, 8),
    ],
  },
  Dish {
    name: "Green beans",
    keeps_warm: 15,
    jobs: [
      or_quicker(hands("Trim the beans", 6, :counter, 60), "Use ready-trimmed beans", 1),
      hands("Put water on for the beans", 1, :burner, 0),
      wait("The water comes to a boil", 6, :burner, 10),
      hands("Add the beans", 1, :burner, 0),
      wait("The beans boil", 5, :burner, 2),
      hands("Drain the beans into a bowl", 2, :pan, 6),
    ],
  },
  Dish {
    name: "Peas",
    keeps_warm: 15,
    jobs: [
      hands("Put the frozen peas on in a little water", 1, :burner, 0),
      wait("The peas come to a boil and cook", 6, :burner, 2),
      hands("Drain the peas into a bowl", 1, :pan, 6),
    ],
  },
  Dish {
    name: "Green salad",
    jobs: [
      or_quicker(
        hands("Wash and cut up the lettuce and tomato", 7, :counter, 60),
        "Use a bag of washed salad",
        1,
      ),
      hands("Dress the salad", 1, :counter, 15),
    ],
  },
]
