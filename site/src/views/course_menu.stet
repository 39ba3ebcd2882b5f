// Chooses, creates, copies and deletes courses.
import icons { Icon }
import uploads
import widgets/dialog
import widgets/menus { Menu, MenuItem, RadioItem }
import ../rules/course { Course }
import ../rules/shelf
import ../state/commands
import ../state/course_files
import ../state/library
import ../state/preferences
import ./course_form { CourseForm, Details }

type Form = new_course | details

pub view CourseMenu() {
  var form: Form? = none
  live ring = library.open_course.ring

  <div class="course-menu" on.keydown={commands.keep_arrows(event)}>
    <Menu aria-label="Courses">
      view label() {
        <span class="course-name">{library.open_course.name}</span>
        <Icon name={icons.chevron_down}/>
      }
      for index, course in library.courses key index {
        <RadioItem checked={index == library.open_index} on.click={library.open(index)}>
          {course.name}
        </RadioItem>
      }
      <hr/>
      <MenuItem on.click={@form = :new_course}><Icon name={icons.plus}/>"New course…"</MenuItem>
      <MenuItem on.click={@form = :details}>
        <Icon name={icons.pencil}/>"Rename or resize…"
      </MenuItem>
      <MenuItem on.click={library.add(library.open_course)}>
        <Icon name={icons.copy_icon}/>"Make a copy"
      </MenuItem>
      <MenuItem on.click={course_files.download()}>
        <Icon name={icons.download}/>"Download as a file"
      </MenuItem>
      <MenuItem on.click={delete()}><Icon name={icons.trash_2}/>"Delete…"</MenuItem>
    </Menu>
    <uploads.FileButton
      class="ghost icon"
      aria-label="Open a course file"
      data-tip="Open a course file"
      accept=".json"
      on.files={for file in value { course_files.open(file) }}
    >
      <Icon name={icons.folder_open}/>
    </uploads.FileButton>
    <button class="ghost ring-size" data-tip="Change the ring's size" on.click={@form = :details}>
      <Icon name={icons.ruler}/>
      {preferences.units.show_ring(@ring)}
    </button>
  </div>

  open_form = @form else return

  match open_form {
    :new_course => <NewCourseForm on.close={@form = none}/>
    // If another tab changes the course, this starts over, so that it can't put back what was
    // there. That also withdraws any question that it's asking.
    :details => <DetailsForm key={library.open_course} on.close={@form = none}/>
  }
}

view NewCourseForm(on.close) {
  var keeps_obstacles = true

  fn create(details: Details) {
    (name, ring) = (details.name, details.ring)
    library.add(
      if @keeps_obstacles {
        library.open_course.with_same_obstacles(name, ring)
      } else {
        Course(name, ring)
      }
    )
    on.close()
  }

  <CourseForm
    title="New course"
    accept="Create"
    first={Details { name: shelf.usual_name, ring: library.open_course.ring }}
    obstacles={if @keeps_obstacles { library.open_course.obstacles } else { [] }}
    on.save={create(value)}
    on.close={on.close()}
  >
    if not library.open_course.obstacles.is_empty() {
      <label><input type="checkbox" checked={edit @keeps_obstacles}/>"Keep the obstacles"</label>
    }
  </CourseForm>
}

view DetailsForm(on.close) {
  var submitted: Details? = none

  // An action would outlive the form, and could then save onto some other course.
  task save {
    run while @submitted is not none

    details = @submitted else return
    var edited = copy library.open_course
    moving = edited.count_outside(details.ring)
    if moving > 0 {
      size = preferences.units.show_ring(details.ring)
      is_agreed = await dialog.confirm(
        "Move {moving.with_noun("sign", "signs")} to fit the ring?",
        detail: "Each sign that's outside a ring of {size} would move in to the fence.",
        accept: "Move and save",
        decline: "Go back",
      )
      if not is_agreed {
        @submitted = none
        return
      }
    }

    edited.name = details.name
    edited.resize(details.ring)
    library.change(it => it = copy edited)
    on.close()
  }

  <CourseForm
    title="Name and ring size"
    accept="Save"
    first={Details { name: library.open_course.name, ring: library.open_course.ring }}
    obstacles={library.open_course.obstacles}
    on.save={@submitted = value}
    on.close={on.close()}
  />
}

action delete() {
  skip if running

  doomed = library.open_course
  question = "Delete “{doomed.name}”?"
  if await dialog.confirm(
    question,
    detail: "This can't be undone.",
    accept: "Delete",
    is_destructive: true,
  ) {
    library.delete(doomed)
  }
}
