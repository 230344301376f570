import ./examples { Example }
import ./views/scene { Scene }

view Page() {
  live plan = Example.camera_swap.plan()

  <main class="dark"><Scene plan={@plan} rig={@plan.first_rig()}/></main>
}
