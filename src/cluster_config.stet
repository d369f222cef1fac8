// What every server is told about the cluster.
import ./wake_queue { Limit }
import ./wire { GroupId, ServerId }

pub data Config {
  servers: Size,
  groups: Size,
  replicas: Size = 3,
  wake_limit: Limit,
  may_sleep: Bool = true,
  unlocks_first: Bool = false,  // Whether an unlock hurries a replica that's waiting to wake.
} where 2 <= replicas <= servers

// Groups are dealt round the servers, so each server holds about the same number.
pub fn Config.members(self, group: GroupId) -> List<ServerId> {
  // No server counts twice toward a majority.
  claim result.size == @replicas
  claim every at, member in result {
    every earlier in 0..at { result[earlier] != member }
  }

  List.filled_by(@replicas, offset => ServerId((group + offset) % @servers))
}
