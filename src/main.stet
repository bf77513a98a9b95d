// fareboard: works out a railway's fares, slip numbers and fare boards.
import cli

// Makes the fare boards, posters and driver's cards for a numbered-ticket railway.
data Options {}

Options is cli.Cli

fn main() -> u8 {
  _ = cli.read<Options>("fareboard") catch e { return cli.report(e) }
  0
}
