// Compares the server with a plain model, as jobs come and go in two mailings. Each claim is about
// one call, while these tests follow a planner's review through the changes that come after it.
import calls { Edit, Seen }
import server/scenarios { TestClient, kill, start }
import ../share/areas { AreaKind, AreaText, Pieces }
import ../share/postage { Dollars }
import ./account { joined, signed_in }
import ./closing
import ./jobs { CustomerJobs, add_job, change_job, jobs_seen, version_of }
import ./mailings { change_mailing, open_mailing, set_topping_up }
import ./main { play }
import ./planning { Plan, plan_of }
import ./statements

with scenarios

type Customer = ann | bo
type Month = march | april

table Mail | area: Str   | pieces: Int {
  few      | "941"       | 80
  more     | "941"       | 120
  enough   | "941"       | 200
  far      | "100"       | 150
  five     | "94107"     | 120
  nine     | "941071234" | 80
  abroad   | "K1A"       | 150
}

// The area that the mail counts under, or none if it doesn't fit.
table counted_under(mail: Mail, kind: AreaKind) -> Str? {
  _              | :as_written                       => mail.area
  :few or :more or :enough or :five or :nine | :zip3 => "941"
  :far           | :zip3                             => "100"
  :five or :nine | :zip5                             => "94107"
  _              | _                                 => none
}

fn Mail.counts(self) -> List<(AreaText, Pieces)> { [(AreaText(@area), Pieces(@pieces))] }

// A change, a delete or a send-back is of that customer's newest job. `send_back_all` is from the
// statement that the planner last read.
type Step =
  | add(Customer, Month?, Mail)
  | change(Customer, Month?, Mail)
  | delete(Customer)
  | send_back(Customer)
  | read_statement(Customer, Month)
  | send_back_all
  | toggle_threshold(Month)
  | toggle_topping_up(Month)
  | choose(Month, AreaKind)
  | review(Month)
  | close(Month)
  | crash

type Steps = List<Step> where it.size <= 16

data ModelJob { id: Text, customer: Customer, month: Month?, mail: Mail, edits: Int = 0 }

// `reviewed` is the plan that the planner last looked at, and `basis` what it was made from.
data ModelMailing {
  id: Text,
  threshold: Int = 200,
  kind: AreaKind = :as_written,
  tops_up: Bool = false,
  is_closed: Bool = false,
  reviewed: Plan? = none,
  basis: (Int, AreaKind, Bool, List<ModelJob>) = (0, :as_written, false, []),
}

// A statement that the planner has read, and the jobs that it was made from.
data ModelStatement { customer: Customer, month: Month, seen: CustomerJobs, basis: List<ModelJob> }

type Model {
  planner: TestClient,
  clients: List<TestClient>,
  mailings: List<ModelMailing>,
  jobs: List<ModelJob> = [],
  statement: ModelStatement? = none,
}

test "the server agrees with a plain list of jobs" (steps: Steps) {
  set_time_limit(3m)
  run(steps)
}

test "a review is stale once a job has left and come back, or been swapped for its twin" {
  leaving: [Step] = each(
    [:change(:ann, none, :more), :change(:ann, :march, :more)],
    [:delete(:ann), :add(:ann, :march, :more)],
  )
  run(leaving + [:close(:march), :review(:march), :close(:march)])
}

test "a review outlasts a crash, a job that came and went, and a change to another mailing" {
  run([
    :add(:bo, :march, :far), :delete(:bo), :add(:bo, :april, :far), :crash, :close(:march),
    :delete(:ann),
  ])
}

test "a statement is stale once a job has left and come back, but outlasts others' changes" {
  run([
    :change(:ann, none, :more), :change(:ann, :march, :more), :send_back_all,
    :read_statement(:ann, :march), :delete(:bo), :add(:ann, :april, :far),
    :toggle_threshold(:march), :crash, :send_back_all, :send_back_all,
  ])
}

test "a job moves between mailings of different kinds, wherever it fits" {
  run([
    :choose(:april, :zip5), :choose(:march, :zip5), :choose(:march, :zip3), :close(:march),
    :add(:bo, :march, :abroad), :add(:bo, :march, :nine), :change(:bo, :april, :nine),
    :change(:ann, :april, :more), :change(:ann, :april, :five), :choose(:april, :as_written),
  ])
}

test "topping up follows the jobs and the threshold, and a review is stale while it differs" {
  run([
    :toggle_topping_up(:march), :close(:march), :change(:ann, :march, :few),
    :add(:bo, :march, :far), :add(:bo, :april, :far), :toggle_threshold(:march),
    :toggle_threshold(:march), :review(:march), :toggle_topping_up(:march), :close(:march),
    :toggle_topping_up(:march), :close(:march), :toggle_topping_up(:march), :crash,
  ])
}

// Each run starts with a pooled area in March, whose plan and one statement the planner has seen.
fn run(steps: [Step]) {
  opening: [Step] = [
    :add(:ann, :march, :more), :add(:bo, :march, :few), :review(:march),
    :read_statement(:ann, :march),
  ]
  play(() => {
    planner = signed_in("admin")
    var model = Model {
      clients: [joined("ann"), joined("bo")],
      mailings: Month.all.map(_ => ModelMailing { id: open_mailing(planner) }),
      planner,
    }

    for step in opening + steps {
      model.take_step(step)
      for month in Month.all { model.compare(month) }
    }
  })
}

fn Model.take_step(edit self, step: Step) {
  match step {
    :add(customer, month, mail) => {
      var id = ""
      is_taken = is_accepted(() => {
        id = add_job(@clients[Int(customer)], "Job", @id_of(month), mail.counts())
      })

      expect is_taken == (not @is_closed(month) and @takes(month, mail))
      if is_taken { @jobs.push(ModelJob { id, customer, month, mail }) }
    }
    :change(customer, month, mail) => {
      at = @newest(customer) else return
      job = copy @jobs[at]
      is_taken = is_accepted(() => change_job(@clients[Int(customer)], job.id, details => {
        details = jobs.job_details("Job", @id_of(month), mail.counts())
      }))

      expect is_taken == (not (@is_closed(job.month) or @is_closed(month)) and @takes(month, mail))
      if is_taken and (month, mail) != (job.month, job.mail) {
        @jobs[at] = ModelJob { ..job, month, mail, edits: job.edits + 1 }
      }
    }
    :delete(customer) => {
      at = @newest(customer) else return
      client = @clients[Int(customer)]
      is_taken =
        is_accepted(() => client.send(Server.jobs.delete(version_of(client, @jobs[at].id))))
      expect is_taken == not @is_closed(@jobs[at].month)
      if is_taken { @jobs.remove(at) }
    }
    :send_back(customer) => {
      at = @newest(customer) else return
      job = copy @jobs[at]
      seen = version_of(@clients[Int(customer)], job.id)
      is_taken = is_accepted(() => @planner.send(Server.jobs.send_back(seen, "Too heavy")))
      expect is_taken == (job.month is not none and not @is_closed(job.month))
      if is_taken {
        @jobs[at] = ModelJob { ..job, month: none, edits: job.edits + 1 }
      }
    }
    :read_statement(customer, month) => {
      seen = jobs_seen(@planner, @mailings[Int(month)].id, customer.name).value
      @statement = ModelStatement { customer, month, seen, basis: @jobs_of(customer, month) }
    }
    :send_back_all => {
      ModelStatement { customer, month, seen, basis } = copy @statement else return
      is_taken =
        is_accepted(() => @planner.send(Server.jobs.send_back_all(Seen.of(seen), "Too heavy")))
      expect is_taken
        == (not @is_closed(month) and basis == @jobs_of(customer, month) and not basis.is_empty())
      for edit job in @jobs {
        if is_taken and basis.has(job) {
          job = ModelJob { ..job, month: none, edits: job.edits + 1 }
        }
      }
    }
    :toggle_threshold(month) => {
      mailing = copy @mailings[Int(month)]
      was = @planner.send(Server.mailings.one(mailing.id)).details
      var now = copy was
      now.terms.threshold = if mailing.threshold == 200 { 120 } else { 200 }
      is_taken = is_accepted(() => {
        _ = @planner.send(Server.mailings.update(mailing.id, Edit.of(was, now)))
      })

      expect is_taken == not mailing.is_closed
      if is_taken { @mailings[Int(month)].threshold = now.terms.threshold }
    }
    :toggle_topping_up(month) => {
      ModelMailing { id, tops_up, .. } = copy @mailings[Int(month)]
      is_taken = is_accepted(() => set_topping_up(@planner, id, not tops_up))
      expect is_taken == not @is_closed(month)
      if is_taken { @mailings[Int(month)].tops_up = not tops_up }
    }
    :choose(month, kind) => {
      id = copy @mailings[Int(month)].id
      is_taken = is_accepted(() => change_mailing(@planner, id, it => it.terms.area_kind = kind))
      all_fit = @jobs_in(month).all(job => counted_under(job.mail, kind) is not none)
      expect is_taken == (not @is_closed(month) and all_fit)
      if is_taken { @mailings[Int(month)].kind = kind }
    }
    :review(month) => {
      @mailings[Int(month)].reviewed = @plan(month)
      @mailings[Int(month)].basis = @basis(month)
    }
    :close(month) => {
      mailing = copy @mailings[Int(month)]
      reviewed = mailing.reviewed else return
      is_taken = is_accepted(() => @planner.send(Server.closing.close(Seen.of(reviewed.review))))
      expect is_taken
        == (not mailing.is_closed
          and mailing.basis == @basis(month)
          and not @jobs_in(month).is_empty())
      if is_taken { @mailings[Int(month)].is_closed = true }
    }
    :crash => {
      kill()
      start([])
    }
  }
}

fn Model.compare(self, month: Month) {
  (mailing, plan, in_it) = (@mailings[Int(month)], @plan(month), @jobs_in(month))
  expect plan.jobs.map(job => job.version.id) == in_it.map(job => job.id)
  expect plan.figures.together == postage(in_it, mailing, tops_up: mailing.tops_up)
  expect F64(plan.figures.together) == F64(plan.areas.sum(area => area.postage))
  if mailing.is_closed { expect plan == mailing.reviewed }

  var charged = Dollars(0)
  for customer in Customer.all {
    theirs = in_it.filter(job => job.customer == customer)
    shown = @clients[Int(customer)].send(Server.statements.mine(mailing.id)).figures
    expect (shown is none) == theirs.is_empty()
    figures = shown else continue
    expect figures.pieces == theirs.sum(job => job.mail.pieces)
    expect figures.alone == postage(theirs, mailing) and 0 <= figures.together <= figures.alone
    charged += figures.together
  }

  expect charged == plan.figures.together
}

fn postage(mailed: [ModelJob], mailing: ModelMailing, tops_up: Bool = false) -> Dollars {
  counts = ["941", "100", "94107", "941071234", "K1A"].map(
    area => mailed
      .filter(job => counted_under(job.mail, mailing.kind) == area)
      .sum(job => job.mail.pieces)
  )
  Dollars.units(counts.sum(count => {
    if count >= mailing.threshold { return count * 50 }
    is_near = F64(count) >= 0.75 * F64(mailing.threshold)
    if tops_up and is_near { mailing.threshold * 50 } else { count * 70 }
  }))
}

// A 500 is neither an answer nor a refusal.
fn is_accepted(call: fn() fails calls.CallError) -> Bool {
  call() catch refusal {
    expect refusal.kind is :invalid | :forbidden | :not_found
    return false
  }

  true
}

fn Model.plan(self, month: Month) -> Plan { plan_of(@planner, @mailings[Int(month)].id) }

fn Model.jobs_in(self, month: Month) -> List<ModelJob> { @jobs.filter(job => job.month == month) }

fn Model.jobs_of(self, customer: Customer, month: Month) -> List<ModelJob> {
  @jobs_in(month).filter(job => job.customer == customer)
}

fn Model.basis(self, month: Month) -> (Int, AreaKind, Bool, List<ModelJob>) {
  ModelMailing { threshold, kind, tops_up, .. } = @mailings[Int(month)]
  (threshold, kind, tops_up, @jobs_in(month))
}

fn Model.takes(self, month: Month?, mail: Mail) -> Bool {
  chosen = month else return true
  counted_under(mail, @mailings[Int(chosen)].kind) is not none
}

fn Model.newest(self, customer: Customer) -> Int? {
  @jobs.find_last_where(job => job.customer == customer)
}

fn Model.id_of(self, month: Month?) -> Text? { month.map(it => copy @mailings[Int(it)].id) }

fn Model.is_closed(self, month: Month?) -> Bool {
  month is some(it) and @mailings[Int(it)].is_closed
}
