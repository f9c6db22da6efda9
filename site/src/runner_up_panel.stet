// A vote's runner-up, for the result's page and the notice. Each styles it by the class it passes.
import ../../src/votes { Overview }
import ./facade { Swatches }

pub view RunnerUpPanel(vote: Overview, ...div) {
  second = vote.runner_up else return
  design = vote.schemes[second.scheme].design

  <div ...>
    <div class="naming">
      <p>"The runner-up is " <strong>{design.name}</strong> "."</p>
      if second.is_tied {
        <p class="tie-note">
          "The tie order picked the runner-up from schemes that lasted equally long."
        </p>
      }
    </div>
    <Swatches paints={design.paints}/>
  </div>
}
