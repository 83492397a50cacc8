import cli

// Traces restricted substances through nested perfume blends.
data Options {}

Options is cli.Cli

fn main() -> u8 {
  _ = cli.read<Options>("blend") catch e { return cli.report(e) }
  0
}
