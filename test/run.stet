// Tries the built server on real sockets. It's run in an empty folder, with the program's path in
// PROGRAM and a free port in PORT.
import exec
import net
import settings

fn main() {
  program = Env.get("PROGRAM") else panic("PROGRAM isn't set")
  port = settings.port("PORT") else panic("PORT isn't set")
  command =
    exec.any_program(program, ["--listen", "127.0.0.1:{port}", "--office", "127.0.0.1:{port + 1}"])
  tokens = exec.EnvVar { name: "WHOLESALERS", value: "ann:ann-0123456789abcdef" }
  office_token = exec.EnvVar { name: "OFFICE_TOKEN", value: "office-0123456789abcdef" }
  start = exec.Start { output: :pipe, error: :inherit, settings: [tokens, office_token] }
  :started(server) = exec.start(command, start) else panic("the server didn't start")
  if Exec.stream(server, :output)?.next() is none { panic("the server didn't start") }

  client = net.connect("127.0.0.1", port)
  client.add("LOGIN ann-0123456789abcdef 1 1\n".bytes)
  if (client.next() else []) != "WELCOME 1 1\n" { panic("no welcome") }

  if exec.stop(server, :term, 10s) is not :exited(0) { panic("the server didn't stop cleanly") }
}
