import ./ports { Port }
import ./service { Class, Service, Stop }

// A loop whose legs all take the same time.
pub fn loop_of(ports: [Port], sailing_hours: Size = 132, class: Class = :liner) -> Service {
  Service { stops: ports.map(port => Stop { port, sailing_hours }), class }
}
