// Just enough of a browser to run src/pages.js. The HTML, the script, the cookies and the event
// stream come from the real server. Timers fire only when a test says so.
const vm = require("node:vm");

// Has only the elements that the script asks for, and those only if the HTML does.
function parse(html) {
  const outerHTML = html.match(/<main>.*<\/main>/s)?.[0];
  const replaceWith = (other) => (main.outerHTML = other.outerHTML);
  const main = outerHTML ? { outerHTML, replaceWith } : null;
  const messages = new Map(
    [...html.matchAll(/<p id="(.*?)"/g)].map(([, id]) => [id, { textContent: "" }]),
  );
  const links = new Map(
    [...html.matchAll(/<a href="(.*?)">(.*?)<\/a>/g)].map(([, href, text]) => [text, href]),
  );
  const forms = [...html.matchAll(/<form [^>]*action="(.*?)".*?<\/form>/gs)].map(([form, action]) =>
    Object.assign(new EventTarget(), {
      id: form.match(/^<form id="(.*?)"/)?.[1] ?? "",
      action,
      fields: new Map([...form.matchAll(/<input name="(.*?)"/g)].map(([, name]) => [name, ""])),
      reset() {
        for (const name of this.fields.keys()) this.fields.set(name, "");
      },
    }),
  );

  return Object.assign(new EventTarget(), {
    hidden: false,
    forms,
    links,
    getElementById: (id) => messages.get(id) ?? null,
    querySelector: (selector) => (selector === "main" ? main : null),
  });
}

class Tab {
  cookie = "";
  streams = new Set();
  loads = 0;
  pendingReads = 0;

  // What the page has asked the dispatcher, and how they answer.
  questions = [];
  agrees = true;

  // A test can replace this, to delay or spoil the replies that the script gets.
  onReply = async (reply) => reply;

  constructor(browser, origin, path) {
    Object.assign(this, { browser, origin, path });
  }

  get timers() {
    return new Set([...this.browser.timers].filter((timer) => timer.tab === this));
  }

  get plan() {
    return this.document.querySelector("main")?.outerHTML ?? "";
  }

  get problem() {
    return this.document.getElementById("problem").textContent;
  }

  get progress() {
    return this.document.getElementById("progress").textContent;
  }

  get refusal() {
    return this.document.getElementById("refusal").textContent;
  }

  // A page's own form comes after the one that signs out.
  get form() {
    return this.document.forms.at(-1);
  }

  async request(path, options = {}) {
    const headers = { ...options.headers, cookie: this.cookie, origin: this.origin };
    const reply = await fetch(this.origin + path, { ...options, headers });
    this.cookie = reply.headers.get("set-cookie")?.split(";")[0] ?? this.cookie;
    return reply;
  }

  close() {
    for (const stream of this.streams) stream.close();
    for (const timer of this.timers) this.browser.timers.delete(timer);
  }

  async load() {
    const html = await (await this.request(this.path)).text();
    const script = await (await this.request(html.match(/<script src="(.*?)"/)[1])).text();
    this.close();
    this.document = parse(html);
    vm.runInNewContext(script, this.globals());
    this.loads += 1;
  }

  follow(link) {
    this.path = this.document.links.get(link);
    return this.load();
  }

  submit(values = {}) {
    const { form } = this;
    for (const name of form.fields.keys()) form.fields.set(name, values[name]);
    const isSentByBrowser = form.dispatchEvent(new Event("submit", { cancelable: true }));
    if (isSentByBrowser) throw new Error("the browser would have left the page");
  }

  // Clicks one of the buttons in the plan that's shown.
  press(text) {
    const [, attributes] = this.plan.match(new RegExp(`<button ([^>]*)>${text}</button>`));
    const attribute = (name) => attributes.match(new RegExp(`${name}=(["'])(.*?)\\1`))?.[2];
    const value = { id: attribute("id"), dataset: { version: attribute("data-version") } };
    this.document.dispatchEvent(Object.defineProperty(new Event("click"), "target", { value }));
  }

  // A tab is hidden while another is in front of it.
  setHidden(hidden) {
    if (this.document.hidden === hidden) return;
    this.document.hidden = hidden;
    this.document.dispatchEvent(new Event("visibilitychange"));
  }

  fireTimers() {
    for (const timer of this.timers) {
      if (this.browser.timers.delete(timer)) timer.run();
    }
  }

  globals() {
    const tab = this;
    return {
      document: tab.document,
      location: { pathname: tab.path, reload: () => void tab.load() },
      setTimeout: (run, milliseconds) => tab.browser.setTimer(run, milliseconds, tab),
      clearTimeout: (timer) => tab.browser.timers.delete(timer),
      AbortSignal: {
        timeout(milliseconds) {
          const deadline = new AbortController();
          tab.browser.setTimer(() => deadline.abort(), milliseconds);
          return deadline.signal;
        },
      },
      confirm(question) {
        tab.questions.push(question);
        return tab.agrees;
      },
      URLSearchParams,
      FormData: function (form) {
        return form.fields;
      },
      DOMParser: class {
        parseFromString = parse;
      },
      EventSource: function (path) {
        return tab.listen(path);
      },
      async fetch(path, options) {
        tab.pendingReads += 1;
        let connection;
        try {
          connection = await tab.browser.connect(options.signal);
          const reply = await tab.request(path, options);
          const body = (await reply.text()) || null;
          if (connection.isDead) throw await connection.aborted;
          return await tab.onReply(new Response(body, { status: reply.status }));
        } finally {
          connection?.close();
          tab.pendingReads -= 1;
        }
      },
    };
  }

  // Like a browser's, it reports `error` when it's refused or the stream ends.
  listen(path) {
    const closer = new AbortController();
    const stream = Object.assign(new EventTarget(), {
      close: () => {
        closer.abort();
        this.streams.delete(stream);
      },
    });

    const read = async (connection) => {
      const reply = await this.request(path, { signal: closer.signal });
      if (!reply.ok || !reply.headers.get("content-type").startsWith("text/event-stream")) return;
      let unread = "";
      for await (const text of reply.body.pipeThrough(new TextDecoderStream())) {
        const events = (unread + text).split("\n\n");
        unread = events.pop();
        if (connection.isDead) continue;

        // A browser drops an event that has no data.
        for (const event of events.filter((it) => /^data/m.test(it))) {
          stream.dispatchEvent(new Event(event.match(/^event: ?(.*)/m)?.[1] ?? "message"));
          connection.isAnswered = true;
        }
      }
    };

    const follow = async (connection) => {
      await read(connection).catch(() => {});
      if (connection.isDead || closer.signal.aborted) return;
      connection.close();
      stream.dispatchEvent(new Event("error"));
    };

    this.browser.connect(closer.signal).then(follow, () => {});
    this.streams.add(stream);
    return stream;
  }
}

module.exports = { Tab };
