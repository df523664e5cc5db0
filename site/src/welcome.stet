// What a visitor sees, whichever address they've come to.
import icons { Icon }
import ./sign_in { SignInForm }

pub view Welcome() {
  <main class="welcome">
    <div class="stack">
      <Icon name={icons.feather} class="emblem"/>
      <h1>"The Gentlest Hint First"</h1>
      <p class="lead">"A combinatorics circle where being stuck doesn't spoil the puzzle."</p>
      <ol>
        <li><b>"Try a counting puzzle."</b> " Your solution goes privately to the leader."</li>
        <li><b>"Stuck?"</b> " Open one hint at a time, and ask its author about it."</li>
        <li><b>"Solved it?"</b> " Write a hint, and judge which hints give away more."</li>
      </ol>
    </div>
    <SignInForm/>
  </main>
}
