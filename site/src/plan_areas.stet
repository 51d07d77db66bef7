// How each of a mailing's areas stands against the threshold.
import icons { Icon }
import extra/data_table
import ../../share/postage { Terms }
import ../../src/mailings { Mailing }
import ../../src/planning { Area }
import ./listing { Listing }
import ./mailing_parts { OutcomeBadge, OutcomeKey, outcome_column }
import ./money { FineAmount, dollars, whole_cents }
import ./spreadsheets { DownloadButton, download_areas }

const most_near_misses = 4

// The near misses that aren't topped up, and so are worth finding more mail for.
pub view NearMisses(areas: List<Area>, terms: Terms) {
  live near = areas
    .filter(area => area.outcome is :standard and terms.is_near_miss(area.pieces))
    .sorted_by(area => -area.pieces)

  if not @near.is_empty() {
    <div class="near-misses">
      <h2><Icon name={icons.target}/>"Nearly at the bulk rate"</h2>
      <ul>
        for area in @near[..min(@near.size, most_near_misses)] key area.area {
          <li>
            <b>{area.area}</b>
            " needs {(terms.threshold - area.pieces).with_noun("more piece", "more pieces")} to save "
            {dollars(whole_cents(terms.discount() * area.pieces))}
          </li>
        }
      </ul>
    </div>
  }
}

pub view AreaTable(mailing: Mailing, areas: List<Area>) {
  live columns = [
    data_table.column("area", "Area"),
    outcome_column(),
    data_table.column("gauge", "Against the threshold", cell_class: "wide-only", has_data: false),
    data_table.column("pieces", "Pieces", searchable: false),
    data_table.column("customer_count", "Customers", searchable: false),
    data_table.column("saved", "Pooling saves", searchable: false),
    data_table.column("postage", "Postage", searchable: false),
  ]
  live table = data_table.table(
    areas.sorted_by(area => -area.pieces),
    area => area.area,
    @columns,
    default_sort: "-saved",
  )

  <Listing table={@table} label="Areas">
    view cell(area, field) {
      match field {
        "area" => <b>{area.area}</b>
        "outcome" => <OutcomeBadge outcome={area.outcome}/>
        "gauge" => <Gauge area={area} threshold={mailing.details.terms.threshold}/>
        "pieces" => "{area.pieces.with_commas()}"
        "customer_count" => "{area.customer_count.with_commas()}"
        "saved" => <span class={if area.saved > 0 { "success" } else { "muted" }}>
          <FineAmount amount={area.saved}/>
        </span>
        else => <FineAmount amount={area.postage}/>
      }
    }
  </Listing>
  <div><DownloadButton label="Download areas" on.click={download_areas(mailing, areas)}/></div>
  <OutcomeKey outcomes={areas.map(area => area.outcome)}/>
  <p class="footnote wide-only">
    "In each bar, the solid part is the largest customer's lot and the pale part is the rest. The line is the threshold."
  </p>
}

// The threshold is halfway along, and a bar is cut off at twice that.
view Gauge(area: Area, threshold: Int) {
  <svg
    class="gauge outcome-{area.outcome.name}"
    viewBox="0 0 200 20"
    role="img"
    aria-label="{area.pieces} of {threshold} pieces, with {area.largest_lot} in the largest lot"
  >
    <rect class="track" y="4" height="12" width="200"/>
    <rect class="everyone" y="4" height="12" width="{gauge_width(area.pieces, threshold)}"/>
    <rect class="largest" y="4" height="12" width="{gauge_width(area.largest_lot, threshold)}"/>
    <line x1="100" x2="100" y1="0" y2="20"/>
  </svg>
}

fn gauge_width(pieces: Int, threshold: Int) -> Int { min(200, pieces * 100 / threshold) }
