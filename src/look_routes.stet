// The routes by which the pipeline reports a look's counts, and anyone in the team reads its
// verdict.
import error
import json { Json }
import server/http { Request, Response, SignedIn }
import server/saved_state { Tx }
import server/verbs { Verbs }
import ./access
import ./books
import ./estimate { Estimate, next_test }
import ./evidence { Counts }
import ./experiment { Experiment, Verdict }
import ./state { database, State, Team }

pub fn add_routes(edit router: http.Router<Text>) {
  router.write("PUT /teams/:team/experiments/:id/looks/:look", handle_report)
  router.read("GET /teams/:team/experiments/:id/looks/:look", handle_read_look)
}

// Clients count looks from 1.
pub type LookNumber = Int where it >= 1

pub data VerdictView {
  look: Int,
  stake: Int,
  counts: Counts,
  p_value: Int,
  verdict: Verdict,
  reward: Int,
  budget: Int,
  next_test: Estimate,
}

pub VerdictView is Json

pub fn view(team: Team, tested: Experiment, look: Size) -> VerdictView {
  require look < tested.outcomes.size

  // The numbers are that look's own.
  claim result.look == look + 1 and result.stake == tested.plan[look].stake
  claim result.counts == tested.outcomes[look].counts
  claim result.p_value == tested.outcomes[look].p_value

  claim result.verdict == tested.verdict(look)
  claim (result.verdict == :win) == tested.outcomes[look].is_win

  // Anyone can check a verdict against the numbers that it comes with.
  claim (result.verdict == :win)
    == (result.p_value < result.stake and result.counts.variant_leads())

  // Nobody is told to give up while a look that they paid for could still win.
  claim if result.verdict == :no_win { tested.status() == :inconclusive }

  claim result.reward
    == if result.verdict == :win and not tested.is_voided {
      tested.plan.sum(planned => planned.stake) * tested.reward_percent / 100
    } else {
      0
    }

  claim result.budget == team.budget.granted - team.budget.spent
  claim result.next_test == next_test(team.budget, result.counts, tested.stake)

  VerdictView {
    look: look + 1,
    stake: tested.plan[look].stake,
    counts: tested.outcomes[look].counts,
    p_value: tested.outcomes[look].p_value,
    verdict: tested.verdict(look),
    reward: if tested.outcomes[look].is_win { tested.reward } else { 0 },
    budget: team.budget.available(),
    next_test: next_test(team.budget, tested.outcomes[look].counts, tested.stake),
  }
}

fn handle_report(
  caller: SignedIn<Text>,
  request: Request,
  team: Str,
  id: Str,
  look: LookNumber,
  counts: Counts,
) -> Response {
  database.write(request, caller, (state, tx) => {
    http.json_of(200, report(edit state, tx, team, id, look, counts))
  })
}

pub fn report(
  edit state: State,
  tx: Tx,
  team: Str,
  id: Str,
  look: LookNumber,
  counts: Counts,
) -> VerdictView {
  pipeline = access.member_for(state, tx, team, :pipeline)
  var tested = access.experiment(state, pipeline, id)
  if look > tested.plan.size { fail error.not_found() }
  tested.report(look - 1, counts) catch refusal { fail refusal.to_error() }
  books.update(edit state, pipeline, id, tested)
  view(access.team(state, pipeline), tested, look - 1)
}

fn handle_read_look(
  caller: SignedIn<Text>,
  request: Request,
  team: Str,
  id: Str,
  look: LookNumber,
) -> VerdictView {
  database.read(request, state => read_look(state, caller, team, id, look))
}

pub fn read_look(
  state: State,
  caller: SignedIn<Text>,
  team: Str,
  id: Str,
  look: LookNumber,
) -> VerdictView {
  viewer = access.viewer_for(state, caller, team)
  tested = access.experiment(state, viewer, id)
  if look > tested.outcomes.size { fail error.not_found() }
  view(access.team(state, viewer), tested, look - 1)
}
