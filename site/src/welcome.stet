// What a visitor sees: an example of what the app does, beside the sign-in form.
import icons { Icon }
import ./sign_in { SignInForm }

pub view Welcome() {
  <main class="welcome">
    <div class="stack">
      <Icon name={icons.book_a} class="emblem"/>
      <h1>"The House Word List"</h1>
      <p class="lead">
        "Check a draft against the wordings that your editors prefer. When the list gets it wrong, say so, and it learns an exception."
      </p>
      <p class="specimen">
        <del>"Prior to"</del>" "<ins>"Before"</ins>" the merger, the "
        <span class="protected">"Manpower Services Commission"</span>" was short of "
        <del>"manpower"</del>" "<ins>"staff"</ins>"."
      </p>
    </div>
    <SignInForm/>
  </main>
}
