/* A phone can't point at a value to see all of it, so it gets three lines before it's cut short. */
.tag[title] { display: -webkit-inline-box; -webkit-box-orient: vertical; -webkit-line-clamp: 3; max-width: min(100%, 28rem); overflow: hidden; overflow-wrap: anywhere; vertical-align: bottom; white-space: normal }
