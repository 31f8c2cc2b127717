// The lists of complaints and traits.
import ../../src/lists
import ./layout { Shell }

view ListsScreen() at "/" in Shell {
  live catalog = await Server.lists.all()

  <title>"Lists"</title>
  <main class="flow">
    <h1>"Complaints and traits"</h1>
    if @catalog.complaints.is_empty() { <p class="empty">"No complaints are listed yet."</p> }
    <ul class="list">
      for complaint in @catalog.complaints { <li>{complaint.name}</li> }
    </ul>
  </main>
}
