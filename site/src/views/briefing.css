.file-name { display: block; max-width: 9rem; overflow: hidden; text-overflow: ellipsis }
