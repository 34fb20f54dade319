// What the upgrade scripts share. Each upgrade_X.stet starts today's server on before-X/, which an
// old release wrote. That has one team and one experiment, with the analyst ada, the manager max
// and the pipeline etl.
import io
import json { Json }
import web
import ./service

pub data Crew { analyst: web.Client, manager: web.Client, pipeline: web.Client }

// The parts of a team's and an experiment's replies that the scripts look at.
pub data Team is Json { name: Text, budget: Int }
pub data Experiment is Json { name: Text, status: Text, reward: Int }

pub fn Crew.team(self, path: Url) -> Team { @manager.get_json<Team>(path) }

pub fn Crew.experiment(self, path: Url) -> Experiment { @manager.get_json<Experiment>(path) }

// Runs `scene` on a fresh copy of an old release's data.
pub fn on_old_data<E>(old_files: [(Str, [u8])], scene: fn(Crew) fails E) {
  io.make_folders("data")
  for name in io.list_names("data") { io.remove("data/{name}") }
  for (name, contents) in old_files { io.save("data/{name}", contents) }

  server = service.start()
  scene(Crew {
    analyst: service.enter("/login", "ada").0,
    manager: service.enter("/login", "max").0,
    pipeline: service.enter("/login", "etl").0,
  })

  service.stop(server)
}
