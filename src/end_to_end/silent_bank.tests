// A bank that takes or refuses each file as a test says, and leaves the answers to --acks.
import ../bank { Bank }
import ../split { File }

pub shared type SilentBank { pub takes: List<u8>, pub submitted: List<(Int, List<Text>)> = [] }

pub SilentBank is Bank {
  fn submit(edit self, file: File) -> Bank.submit {
    @submitted.push((file.number, file.ids()))
    if @takes.any(number => number == file.number) { :received } else { :refused }
  }

  fn fetch_acks(self, _skip: Size) -> Bank.fetch_acks { :ok([]) }
}
