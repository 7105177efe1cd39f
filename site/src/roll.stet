// Who is in the photograph, in ordinary text, since a long label on a placard is too small to read.
import ./family { Family }
import ./labels { labels }
import ./pose { pose }

const row_titles: List<Text> = ["Back row", "Middle row", "Front row"]

pub view Roll(tree: Family, own_label: Str) {
  live rows = pose(tree).map(chairs => chairs.filter_map(sitter => sitter))
  live names = labels(tree, own_label: own_label)

  <section class="roll" aria-label="Who is in the photograph, from left to right" tabindex="0">
    for row, sitters in @rows key row {
      if sitters.is_empty() { continue }
      <h3>{row_titles[row]}</h3>
      <ol>
        for id in sitters {
          person = tree.people[id]
          <li><b>{person.caption()}</b>", {@names[id]}"</li>
        }
      </ol>
    }
  </section>
}
