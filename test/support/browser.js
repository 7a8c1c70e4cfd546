// What a browser's tabs share: a clock that only a test moves, and six connections to the server,
// which is all that a browser opens over HTTP/1.1. Only the script's requests count toward those.
const { setTimeout: sleep } = require("node:timers/promises");

class Browser {
  now = 0;
  timers = new Set();
  connections = new Set();
  queued = [];

  // While this is set, a new connection is dead from the start.
  isStalled = false;

  // Waits for a free connection. It lasts until `close`, or until `signal` is aborted.
  connect(signal) {
    return new Promise((resolve, reject) => {
      const close = () => {
        this.connections.delete(connection);
        this.queued = this.queued.filter((it) => it !== connection);
        this.#openQueued();
      };

      const connection = { isAnswered: false, open: () => resolve(connection), close };
      connection.aborted = new Promise((onAbort) => signal?.addEventListener("abort", onAbort));
      connection.aborted.then(() => {
        close();
        reject(signal.reason);
      });

      this.queued.push(connection);
      this.#openQueued();
    });
  }

  #openQueued() {
    while (this.connections.size < 6 && this.queued.length > 0) {
      const connection = this.queued.shift();
      connection.isDead = this.isStalled;
      this.connections.add(connection);
      connection.open();
    }
  }

  // A dead connection delivers nothing and reports no error, as when a router has forgotten it.
  killConnections() {
    for (const connection of this.connections) connection.isDead = true;
  }

  setTimer(run, milliseconds, tab) {
    const timer = { run, at: this.now + milliseconds, tab };
    this.timers.add(timer);
    return timer;
  }

  // Moves the clock on. The server answers in no time by this clock.
  async pass(seconds) {
    const end = this.now + seconds * 1000;
    for (;;) {
      do await sleep(1);
      while ([...this.connections].some((it) => !it.isAnswered && !it.isDead));

      const [timer] = [...this.timers].filter((it) => it.at <= end).sort((a, b) => a.at - b.at);
      this.now = timer?.at ?? end;
      if (!timer) return;
      this.timers.delete(timer);
      timer.run();
    }
  }
}

module.exports = { Browser };
