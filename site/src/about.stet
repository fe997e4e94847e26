// The notes at the foot of the page.
import widgets/dialog
import ./rules/boat
import ./starting_over

pub view About() {
  <footer>
    <section>
      <h2>"The jangada"</h2>
      <p>
        "The fishing raft of northeastern Brazil is launched straight off the beach. It has a "
        "triangular sail, a steering oar and a board that slides down through the deck. Its skipper "
        "is the "<i lang="pt">"mestre"</i>" or "<i lang="pt">"mestra"</i>". Iracema is made up."
      </p>
    </section>
    <section>
      <h2>"The model"</h2>
      <p>
        "This sea has no swell, and after the first chapter its wind is a steady {boat.trade_wind} "
        "knots. That’s measured from the moving water, so the first three chapters keep their "
        "figures whatever current you set for the race. The current carries a raft only while it "
        "sails. The raft goes at the speed where sail and water balance. The numbers are chosen to "
        "be plausible, and weren’t measured on a real jangada."
      </p>
    </section>
    <section>
      <h2>"The words"</h2>
      <p>
        "A knot (kn) is 1.85 km/h. Ten newtons (N) is about the weight of a liter of water. Your "
        "heading is where the bow points, and your track is where the boat really goes once it has "
        "slipped sideways and any current has carried it. Both are measured from the wind. Books "
        "call the felt wind "
        <em>"apparent wind"</em>", and progress upwind "<em>"velocity made good"</em>"."
      </p>
    </section>
    <button class="small" on.click={starting_over.ask_and_erase()}>
      "Start over for the next sailor"
    </button>
  </footer>
  <dialog.ConfirmDialog/>
}
