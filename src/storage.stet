// Keeps the notebook in a file.
import io
import json { Json }
import settings
import ./dinner { Dinner, Kitchen, TimeOfDay }
import ./dishes { Dish, Effort, Fahrenheit, Minutes, Place }
import ./notebook { Notebook, has_distinct_names, repeated_name }
import ./plan { Offset, Plan, Slot }

data Saved { dishes: List<Dish>, kitchen: Kitchen, mealtime: TimeOfDay, last_plan: SavedPlan? }
Saved is Json { is_saved = true }

// The file may have been edited by hand, so a plan is checked again when it's read.
data SavedPlan { dinner: Dinner, slots: List<SavedSlot> }

// A Slot as the file has it. `job` is none for a setting of the oven.
data SavedSlot {
  course: Size,
  job: Size?,
  is_move: Bool = false,
  effort: Effort,
  place: Place,
  degrees: Fahrenheit,
  start: Offset,
  end: Offset,
  until: Offset,
  late: Minutes = 0,
  turned_off_oven: Bool? = none,
}

pub data Damaged { reason: LogLine }

pub Damaged is Shown {
  fn text(self) -> LogLine { @reason }
}

pub fn usual_folder() -> Path {
  settings.path("XDG_DATA_HOME/dinner")
    else settings.path("HOME/.local/share/dinner")
    else fail settings.invalid("HOME", "it isn't set")
}

pub fn file_in(folder: Path) -> Path { "{folder}/notebook.json" }

// Only a missing file gives a new notebook, since the next save would erase a damaged one.
pub fn load(folder: Path) -> Notebook {
  claim if succeeds {
    io.read failed io.Error { reason: :missing, .. } or any io.read(path, _) returned contents {
      path == file_in(folder) and decode(contents) returns loaded and loaded == result
    }
  }

  bytes = io.read(file_in(folder)) catch io.Error { reason: :missing, .. } { return Notebook() }
  decode(bytes)
}

pub fn save(folder: Path, notebook: Notebook) {
  claim if succeeds {
    any io.save(path, contents, durable) returned _ {
      path == file_in(folder) and durable and contents == encode(notebook)
    }
  }

  io.save(file_in(folder), encode(notebook))
}

pub fn encode(notebook: Notebook) -> Text {
  json.pretty(json.encode(Saved {
    dishes: notebook.dishes,
    kitchen: notebook.kitchen,
    mealtime: notebook.mealtime,
    last_plan: notebook.last_plan.map(plan => SavedPlan(plan)),
  }))
}

pub fn decode(bytes: [u8]) -> Notebook {
  claim if succeeds { has_distinct_names(result.dishes) }

  saved = json.decode_saved<Saved>(bytes) catch e { fail Damaged { reason: "{e}" } }
  if repeated_name(saved.dishes) is some(name) {
    fail Damaged { reason: "two dishes are called {name}" }
  }

  var notebook = Notebook { dishes: saved.dishes, kitchen: saved.kitchen, mealtime: saved.mealtime }
  if saved.last_plan is some(plan) {
    notebook.last_plan = plan.checked() else fail Damaged { reason: "its last_plan breaks a rule" }
  }

  notebook
}

fn SavedPlan.new(plan: Plan) -> SavedPlan {
  SavedPlan { dinner: plan.dinner, slots: plan.slots.map(slot => SavedSlot(slot)) }
}

// Returns none if it breaks a rule, such as that every move is for a job.
fn SavedPlan.checked(self) -> Plan? {
  if @slots.any(saved => saved.is_move and saved.job is none) { return none }
  Plan.checked(@dinner, @slots.map(saved => saved.slot()))
}

fn SavedSlot.new(slot: Slot) -> SavedSlot {
  SavedSlot {
    course: slot.course,
    job: slot.work.position(),
    is_move: slot.work is :move(_),
    effort: slot.effort,
    place: slot.place,
    degrees: slot.degrees,
    start: slot.start,
    end: slot.end,
    until: slot.until,
    late: slot.late,
    turned_off_oven: match slot.oven_switch {
      :undecided => none
      :turned_off => true
      :left_alone => false
    },
  }
}

fn SavedSlot.slot(self) -> Slot {
  Slot {
    course: @course,
    work: match @job {
      some(job) if @is_move => :move(job)
      some(job) => :job(job)
      none => :setting
    },
    effort: @effort,
    place: @place,
    degrees: @degrees,
    start: @start,
    end: @end,
    until: @until,
    late: @late,
    oven_switch: match @turned_off_oven {
      none => :undecided
      some(true) => :turned_off
      some(false) => :left_alone
    },
  }
}

// What's saved is never refused as damaged, and loads just as it was.
pub proof fn reads_back(notebook: Notebook) {
  require has_distinct_names(notebook.dishes)

  claim decode(encode(notebook)) == notebook
}
