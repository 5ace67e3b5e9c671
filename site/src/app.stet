// The page's frame. The rules are in rules/, the pictures in draw/ and the panels in views/.
import ./keeper
import ./views/xray_panel { XrayPanel }

view Page() {
  <div class="page dark">
    <header class="masthead">
      <hgroup>
        <h1>"Raising a Moon Goat"</h1>
        <p>
          "{keeper.name}'s bones thicken only where they're used. Get her ready to stand on Earth."
        </p>
      </hgroup>
    </header>
    <main>
      <div class="keeper-side"></div>
      <div class="vet-side"><XrayPanel/></div>
    </main>
  </div>
}
