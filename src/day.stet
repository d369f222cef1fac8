// Plays a plan on a cluster, and keeps what the report needs.
import random
import ./cluster { Cluster }
import ./cluster_config { Config }
import ./fleet { Fleet, Unlock }
import ./network { Faults }
import ./plan { Plan }
import ./tally { Tally }
import ./ticks
import ./wire { GroupId }

// An hour of the run, or the part of one that it ends with.
pub data Hour {
  tick_count: Int = 0,
  active_group_ticks: Int = 0,  // The active groups after each tick, summed over all its ticks.
  wake_ups: Int = 0,
  messages: Int = 0,
}

pub data Outcome {
  tally: Tally,
  hours: List<Hour>,
  latencies: List<Int>,  // In order, quickest first.
  unconfirmed: Int,
  unlocks: List<Unlock> = [],
  damaged_log: GroupId?,
}

pub fn play(plan: Plan, config: Config, faults: Faults, take rng: random.Rng) -> Outcome {
  claim before Cluster.new(used_config, used_faults, _) {
    used_config == config and used_faults == faults
  }

  // The audit runs once the whole day has been played, and the outcome has its verdict.
  claim before Fleet.find_damaged_log(_, audited) { audited.now == plan.length }
  claim last Fleet.find_damaged_log returned verdict and result.damaged_log == verdict

  var cluster = Cluster.new(config, faults, rng), fleet = Fleet.new(config)
  var steps = Deque.of(plan.steps()), hours = List<Hour>()
  while cluster.now < plan.length {
    invariant cluster.now <= plan.length

    end = min(cluster.now + ticks.per_hour, plan.length)
    wake_ups_before = cluster.tally.total_woken()
    messages_before = cluster.tally.total_sent()
    var hour = Hour {}
    for now in cluster.now..end {
      while steps.first() is some(step) and step.at == now {
        match step.action {
          :write(scooter, event) => fleet.record(scooter, event, now)
          :begin(failure, server) => cluster.begin(failure, server)
          :end(failure, server) => cluster.end(failure, server)
        }

        steps.pop_front()
      }

      fleet.tick(edit cluster)
      cluster.tick()
      hour.tick_count += 1
      hour.active_group_ticks += cluster.count_active_groups()
    }

    hour.wake_ups = cluster.tally.total_woken() - wake_ups_before
    hour.messages = cluster.tally.total_sent() - messages_before
    hours.push(hour)
  }

  cluster.count_unfinished_waits()
  Outcome {
    tally: cluster.tally,
    hours,
    latencies: fleet.latencies.sorted(),
    unconfirmed: fleet.unconfirmed(),
    unlocks: fleet.unlocks(cluster.now),
    damaged_log: fleet.find_damaged_log(cluster),
  }
}
