.link { margin-bottom: 0.4rem; overflow-wrap: anywhere; text-align: start; vertical-align: top }
