// The method in a few words, for someone who hasn't signed in.
import ../../share/veto { full_stock }

pub view Method() {
  <section class="stack how-it-works">
    <h2>"How repainting by veto works"</h2>
    <ol>
      <li>"Each household privately ranks the color schemes from worst to best."</li>
      <li>"At closing, every scheme gets {full_stock} points of support."</li>
      <li>"All households wear away their worst survivor, at the same rate."</li>
      <li>
        "The last scheme left wins. A tie follows an order that was drawn before voting opened."
      </li>
    </ol>
  </section>
}
