// What a visitor sees. The course in it is only a picture, since the real one needs an account.
import ../../share/journey { Stop }
import ./course_map { CourseMap, Pin }
import ./sign_in { SignInForm }

const pictured_stops: List<Stop> = [
  Stop { id: "well", name: "The well", distance: 20.0 },
  Stop { id: "camp", name: "Camp", distance: 90.0, is_camp: true },
  Stop { id: "ridge", name: "The ridge", distance: 170.0 },
  Stop { id: "finish", name: "Finish", distance: 250.0 },
]

const pictured_pins: List<Pin> = [
  Pin { kind: :runners, distance: 55.0, text: "", meaning: "Your runner" },
  Pin { kind: :mail, distance: 90.0, text: "1", meaning: "Your note, waiting for them" },
]

pub view Welcome() {
  <main class="flow">
    <CourseMap stops={pictured_stops} pins={pictured_pins}>
      <h1>"Messages that meet a runner"</h1>
      <p>"They have a week of desert ahead, and no phone. You can still reach them."</p>
    </CourseMap>
    <div class="welcome">
      <SignInForm/>
      <dl>
        <dt>"Write a few lines"</dt>
        <dd>"Send them now, or hold them until the kilometer where they'll be needed most."</dd>
        <dt>"Your note goes on ahead"</dt>
        <dd>
          "It waits at their next checkpoint. If it misses them, it moves on to the one after."
        </dd>
        <dt>"A marshal reads it out"</dt>
        <dd>"You see where it's waiting, when your runner is expected, and when they heard it."</dd>
      </dl>
    </div>
  </main>
}
