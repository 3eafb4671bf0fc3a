// Stands in front of every service, until it's canceled.
import net
import tasks
import ./config { Route, Service }
import ./relay

// A route, and the socket that its callers connect to.
type Door { route: Route, listener: net.Conn }

type Post { service: Service, doors: List<Door> }

pub fn run(services: [Service]) {
  posts = services.map(service => Post {
    service,
    doors: service.routes.map(route => Door {
      route,
      listener: net.listen(route.host, route.port),
    }),
  })

  Log.line("watching {services.size.with_noun("service", "services")}")
  _ = tasks.map(posts, post => {
    _ = tasks.map(post.doors, door => answer_calls(post.service, door))
  })
}

// There's no limit on connections, since a caller who waited for room wouldn't be seen.
fn answer_calls(service: Service, door: Door) {
  tasks.workers(
    max_tasks: tasks.unlimited,
    () => door.listener.next_client(),
    caller => answer(service, door.route, caller),
  )
}

fn answer(service: Service, route: Route, caller: net.Conn) {
  backend = net.connect(route.backend.host, route.backend.port) catch e {
    Log.line("{service.name}: {e}")
    return net.reset(caller)
  }

  relay.join(caller, backend)
}
