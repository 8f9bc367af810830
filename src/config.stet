// The stack file, as its author writes it.
import format { Flat }
import json { Json }
import time
import ./progress { Times }
import ./template { Template }

// The file is wrong, and nothing has been started.
pub data Mistake { message: Text }

pub type Name = Text where is_name(it), "must be made of letters, digits, - and _"

pub type PortName = Text where is_name(it) and it != "dir", "must be a name other than dir"

pub type VariableName = Text where is_variable_name(it), "must be a variable's name"

pub type FileName = Text where is_file_name(it), "must be a file's name, without a folder"

// The system ends an argument, a variable or a path at a NUL.
pub type Word = Template where not it.source.has(0), "can't have a NUL"

// A program and its arguments.
pub type CommandLine = List<Word> where names_program(it), "must name a program"

pub data Stack is Json {
  services: Map<Name, Service>,
  jobs: Map<Name, Job> = Map(),
  tests: Map<Name, Test>,
}

// What a need or a placeholder can name.
pub type Definition = service(Service) | job(Job)

pub type Definitions = Map<Text, Definition>

// `files` are written to a service's scratch folder. It's ready once it has passed the checks in
// `ready`, in order. `stop_timeout` is its time to exit, between SIGTERM and SIGKILL, and
// `port_retries` is how often it may be moved to other ports.
pub data Service is Json {
  run: CommandLine,
  needs: List<Name> = [],
  ports: List<PortName> = [],
  env: Map<VariableName, Word> = Map(),
  files: Map<FileName, Template> = Map(),
  ready: Checks,
  start_timeout: Span = Span { length: 60s },
  stop_timeout: Span = Span { length: 10s },
  port_retries: Size = 3,
}

// A command that runs to its end. `timeout` is each run's limit, and the rest is as for a service.
pub data Job is Json {
  run: CommandLine,
  needs: List<Name> = [],
  env: Map<VariableName, Word> = Map(),
  files: Map<FileName, Template> = Map(),
  timeout: Span = Span { length: 60s },
  stop_timeout: Span = Span { length: 10s },
}

pub type Checks = List<Check> where not it.is_empty(), "must have at least one check"

pub type Check = log(LogText) | file(Word) | tcp(TcpProbe) | http(HttpProbe) | command(CommandProbe)

pub data TcpProbe { port: PortName, pace: Flat<Pace> }
pub data HttpProbe { port: PortName, path: UrlPath = "/", pace: Flat<Pace> }
pub data CommandProbe { run: CommandLine, pace: Flat<Pace> }

// A probe has to succeed `times` in a row. `every` is the pause after each, and `timeout` is each
// one's limit.
pub data Pace {
  times: Times = 3,
  every: Span = Span { length: 100ms },
  timeout: Span = Span { length: 5s },
}

pub type UrlPath = Text where is_url_path(it), "must begin with /, and be ASCII with no spaces"

pub type LogText = LinePart
  where not it.has(0x1b), "can't have an ESC, since terminal codes are skipped"

type LinePart = Text where not it.is_empty() and not it.has('\n'), "must be part of one line"

// A test can end before the death of a service that it has just seen fail, so the services are
// watched for `settle_time` more. `retries` is how often it may be tried again after a failure.
pub data Test is Json {
  run: CommandLine,
  needs: List<Name> = [],
  env: Map<VariableName, Word> = Map(),
  timeout: Span? = none,
  settle_time: Span = Span { length: 200ms },
  stop_timeout: Span = Span { length: 10s },
  retries: Retries = 0,
}

pub type Retries = Int where 0 <= it <= 100

// A length of time, such as "250ms" or "2m".
pub data Span { length: Duration }

pub Span is Shown {
  fn text(self) -> Text { time.format_duration(@length) }
}

pub Span is FromText {
  misfit = "must be a time above zero, such as 250ms, 30s or 2m"

  fn read(text: Str) -> Span? {
    length = try time.parse_duration(text)
    if length > 0s { Span { length } } else { none }
  }
}

fn is_name(text: Str) -> Bool {
  not text.is_empty() and text.bytes.all(b => b.is_letter() or b.is_digit() or b is '-' | '_')
}

fn names_program(words: [Word]) -> Bool {
  words.first() is some(word) and not word.source.is_empty()
}

fn is_variable_name(text: Str) -> Bool { not (text.is_empty() or text.has('=') or text.has(0)) }

fn is_file_name(text: Str) -> Bool {
  not (text is "" | "." | ".." or text.has('/') or text.has(0))
}

fn is_url_path(text: Str) -> Bool {
  text.starts_with("/") and text.bytes.all(b => b is '!'..='~')
}

// Returns the services and then the jobs. Fails if one of each has the same name.
pub fn Stack.definitions(self) -> Definitions {
  claim fails == any name, _ in @jobs { @services.has(name) }
  claim if succeeds { @has_definitions(result) }

  var definitions = Map<Text, Definition>()
  for name, service in @services { definitions[name] = :service(service) }
  for name, job in @jobs {
    if @services.has(name) {
      fail Mistake { message: "{name} is both a service and a job" }
    }

    definitions[name] = :job(job)
  }

  definitions
}

// These are the file's services and jobs, each under its own name, and nothing else.
pub spec fn Stack.has_definitions(self, definitions: Definitions) -> Bool {
  (every name, _ in @services { definitions.has(name) })
    and (every name, _ in @jobs { definitions.has(name) })
    and every name, definition in definitions { @defines(name, definition) }
}

pub spec fn Stack.defines(self, name: Text, definition: Definition) -> Bool {
  match definition {
    :service(service) => @services.get(name) is some(written) and identical(service, written)
    :job(job) => @jobs.get(name) is some(written) and identical(job, written)
  }
}

pub fn Definition.needs(self) -> [Name] {
  claim if self is :service(service) { result == service.needs }
  claim if self is :job(job) { result == job.needs }

  match self {
    :service(service) => service.needs
    :job(job) => job.needs
  }
}

pub fn Definition.ports(self) -> [PortName] {
  claim if self is :service(service) { result == service.ports } else { result.is_empty() }

  match self {
    :service(service) => service.ports
    :job(_) => []
  }
}

// Whether a template is anywhere in the settings or checks.
pub spec fn Definition.has_template(self, template: Template) -> Bool {
  match self {
    :service(service) => service.has_template(template)
    :job(job) => job.has_template(template)
  }
}

spec fn Job.has_template(self, template: Template) -> Bool {
  (any word in @run { word == template })
    or (any _, value in @env { value == template })
    or any _, contents in @files { contents == template }
}

spec fn Service.has_template(self, template: Template) -> Bool {
  (any word in @run { word == template })
    or (any _, value in @env { value == template })
    or (any _, contents in @files { contents == template })
    or any check in @ready { check.has_template(template) }
}

spec fn Check.has_template(self, template: Template) -> Bool {
  (self is :file(path) and path == template)
    or (self is :command(command) and (any word in command.run { word == template }))
}

pub spec fn Test.has_template(self, template: Template) -> Bool {
  (any word in @run { word == template }) or any _, value in @env { value == template }
}

pub fn Definition.templates(self) -> List<Template> {
  claim every template: Template { result.has(template) == @has_template(template) }

  match self {
    :service(service) => service.templates()
    :job(job) => job.run + job.env.values() + job.files.values()
  }
}

fn Service.templates(self) -> List<Template> {
  claim every template: Template { result.has(template) == @has_template(template) }

  @run + @env.values() + @files.values() + @ready.flat_map(check => check.templates())
}

fn Check.templates(self) -> List<Template> {
  match self {
    :file(path) => [path]
    :command(command) => command.run
    :log(_) | :tcp(_) | :http(_) => []
  }
}

pub fn Check.port(self) -> PortName? {
  match self {
    :tcp(tcp) => tcp.port
    :http(http) => http.port
    :log(_) | :file(_) | :command(_) => none
  }
}

pub fn Test.templates(self) -> List<Template> {
  claim every template: Template { result.has(template) == @has_template(template) }

  @run + @env.values()
}

pub fn parse(source: [u8]) -> Stack {
  json.decode_strict<Stack>(source) catch e {
    // The error's own text hides the names of services, which the author needs to see.
    message = if e.path.is_empty() { "{e.reason}" } else { "{e.path}: {e.reason}" }
    offset = e.offset else fail Mistake { message }
    line = "line {source[..offset].count(byte => byte == '\n') + 1}: "

    // The reason for an unknown name already has its line.
    fail Mistake { message: line + message.replace(line, "") }
  }
}
