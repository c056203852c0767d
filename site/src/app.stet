import ./views/basin { Basin }
import ./views/verdict { VerdictCard }
import ./views/water { WaterControls }

view Page() {
  <main class="light">
    <header>
      <hgroup>
        <h1>"Soaking a Melody Apart"</h1>
        <p>"Raise the water, and the decorations float off until only the skeleton is left."</p>
      </hgroup>
    </header>
    <Basin/>
    <div class="controls"><WaterControls/></div>
    <VerdictCard/>
  </main>
}
