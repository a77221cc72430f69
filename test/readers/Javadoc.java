// Parses a file with the JDK, and prints each method's doc comment as HTML, followed by a NUL.
// A block tag gets a mark for read_javadoc.py, and any tag that the package doesn't write is an error.
import com.sun.source.doctree.*;
import com.sun.source.tree.MethodTree;
import com.sun.source.util.*;
import java.nio.charset.StandardCharsets;
import java.util.List;
import javax.tools.*;

public class Javadoc {
  public static void main(String[] args) throws Exception {
    var compiler = ToolProvider.getSystemJavaCompiler();
    var files = compiler.getStandardFileManager(null, null, StandardCharsets.UTF_8);
    DiagnosticListener<JavaFileObject> strict = problem -> { throw new AssertionError(problem); };
    var task = (JavacTask) compiler.getTask(null, files, strict, null, null, files.getJavaFileObjects(args));
    var out = new StringBuilder();
    new TreePathScanner<Void, Void>() {
      public Void visitMethod(MethodTree method, Void unused) {
        var comment = DocTrees.instance(task).getDocCommentTree(getCurrentPath());
        write(comment.getFullBody(), out);
        for (var tag : comment.getBlockTags()) writeTag(tag, out);
        out.append('\0');
        return null;
      }
    }.scan(task.parse().iterator().next(), null);
    System.out.writeBytes(out.toString().getBytes(StandardCharsets.UTF_8));
  }

  static void writeTag(DocTree tag, StringBuilder out) {
    if (tag instanceof ErroneousTree unread) {
      out.append(mark(unread.getBody().split("\\s")[0]) + mark("unread"));
      return;
    }
    out.append(mark("@" + ((BlockTagTree) tag).getTagName()));
    switch (tag.getKind()) {
      case PARAM -> {
        var param = (ParamTree) tag;
        out.append(param.isTypeParameter() ? "&lt;" + param.getName().getName() + ">" : param.getName().getName());
        write(param.getDescription(), out);
      }
      case THROWS -> {
        write(List.of(((ThrowsTree) tag).getExceptionName()), out);
        write(((ThrowsTree) tag).getDescription(), out);
      }
      case RETURN -> write(((ReturnTree) tag).getDescription(), out);
      case SEE -> write(((SeeTree) tag).getReference(), out);
      case DEPRECATED -> write(((DeprecatedTree) tag).getBody(), out);
      default -> throw new AssertionError("unintended tag: " + tag);
    }
  }

  static void write(List<? extends DocTree> nodes, StringBuilder out) {
    for (var node : nodes) {
      switch (node.getKind()) {
        case TEXT -> out.append(((TextTree) node).getBody());
        case CODE -> out.append(literal(((LiteralTree) node).getBody().getBody()));
        case REFERENCE -> out.append(literal(((ReferenceTree) node).getSignature()));
        case ENTITY, START_ELEMENT, END_ELEMENT -> out.append(node);
        default -> throw new AssertionError("unintended tag: " + node);
      }
    }
  }

  static String mark(String name) {
    return "\u27e6" + name + "\u27e7";
  }

  static String literal(String text) {
    return text.replace("&", "&amp;").replace("<", "&lt;");
  }
}
