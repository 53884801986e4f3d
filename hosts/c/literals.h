// Shorthand for writing the library's values in C. They borrow their memory, so none is freed.
#ifndef LITERALS_H
#define LITERALS_H

#include "pinball.h"

#define TEXT(literal) {"" literal, sizeof literal - 1, 0}
#define LINK(name, from, to) {TEXT(name), TEXT(from), TEXT(to)}
#define LIST(type, ...) {(type[]){__VA_ARGS__}, sizeof((type[]){__VA_ARGS__}) / sizeof(type), 0}

// The library's text has no zero byte after it, so print it with "%.*s" and this.
#define PRINTED(text) (int)(text).size, (text).data

#endif
